// Late changes of one wedding can share a charter, and so its fee.
part shared_charter_specs

import calls { Edit, Seen }
import time
import server/backend { Now, Staff, Tx, User }
import ../share/boat_days { check_is_to_come, has_passed }
import ../share/fiji_time { day_text }
import ../share/sharing { Berth }
import ./access { Viewer }
import ./account
import ./change { Change, Conditions }
import ./change_rules
import ./dropping_off { leaving }
import ./history { Action }
import ./setbacks { KnownSetbacks }
import ./shown { ShownChange, Terms, show, terms_of }
import ./state { Entry, State, Update }

// What a manager chooses: the day that the boat arrives, and what it brings.
pub data Plan { day: time.Date, change_ids: List<Text> }

// Lists its changes, oldest first.
export query one(user: User, db: State, now: Now, id: Text) -> List<ShownChange> {
  (viewer, conditions) = (access.viewer(user), db.conditions(now))
  viewer.shared_charter(db, id).map(entry => show(db, viewer, entry, conditions))
}

export query saved_plan(staff: Staff, db: State, id: Text) -> Plan {
  plan_of(access.manager(staff).shared_charter(db, id))
}

export mutation make(
  staff: Staff,
  edit db: State,
  edit tx: Tx,
  wedding_id: Text,
  plan: Plan,
  known: KnownSetbacks? = none,
) -> Text {
  claim if succeeds { only_replans(old db, db, old tx, result) }

  manager = access.manager(staff)
  _ = manager.wedding(db, wedding_id)
  chosen = chosen_in(db, manager, plan)
  if chosen.size < 2 {
    fail calls.invalid("Choose two or more changes to share the boat.")
  }

  check_is_to_come(plan.day, tx.now, field: "day")

  (berth, conditions) = (Berth { charter_id: tx.new_id(), day: plan.day }, db.conditions(tx.now))
  if not db.ids_aboard(berth.charter_id).is_empty() { panic("a new id has never been used") }
  updates = chosen.map(entry => joining(entry, wedding_id, berth, conditions))
  setbacks.check_joining(db, manager, chosen, known)
  db.put_changes(edit tx, updates)
  berth.charter_id
}

// Adds changes, takes them off or moves the day. With fewer than two left, the charter ends.
export mutation alter(
  staff: Staff,
  edit db: State,
  edit tx: Tx,
  id: Text,
  edited: Edit<Plan>,
  known: KnownSetbacks? = none,
) -> Plan {
  claim if succeeds { only_replans(old db, db, old tx, id) }

  (manager, conditions) = (access.manager(staff), db.conditions(tx.now))
  aboard = manager.shared_charter(db, id)
  check_unordered(aboard)
  was = plan_of(aboard)
  plan = edited.over(was)
  chosen = chosen_in(db, manager, plan)
  if chosen.size < 2 {
    db.put_changes(edit tx, aboard.map(entry => leaving(entry, :ended)))
    return plan
  }

  if plan.day != was.day { check_is_to_come(plan.day, tx.now, field: "day") }
  berth = Berth { charter_id: id, day: plan.day }
  affected = manager.changes_among(db, was.change_ids + plan.change_ids)
    .filter(entry => entry.change.berth != berth or not plan.change_ids.has(entry.id))
  updates = affected.map(entry => replanning(entry, aboard[0].wedding_id, plan, berth, conditions))
  setbacks.check_joining(db, manager, chosen.filter(entry => entry.change.berth is none), known)
  prove updates.strictly_sorted((a, b) => a.entry.id < b.entry.id)
  prove every update in updates {
    db.changes.row(update.entry.id)?.owner == update.entry.wedding_id
      and db.saved_change(update.entry.id) is some(earlier)
      and is_replanned(earlier, update.entry.change, id, conditions)
      and tells_of_berth(update.action, earlier, update.entry.change)
  }

  db.put_changes(edit tx, updates)
  Plan { day: plan.day, change_ids: chosen.map(entry => entry.id) }
}

// Here and below, `seen` has the terms of each change on board, oldest first.
export mutation break_up(
  staff: Staff,
  edit db: State,
  edit tx: Tx,
  id: Text,
  seen: Seen<List<Terms>>,
) {
  claim if succeeds { state.only_takes_off(old db, db, old tx) }
  claim if succeeds {
    every change_id: Text { not db.is_aboard(change_id, id) }
  }

  aboard = access.manager(staff).shared_charter(db, id)
  check_unordered(aboard)
  check_as_seen(aboard, seen, db.conditions(tx.now))
  db.put_changes(edit tx, aboard.map(entry => leaving(entry, :ended)))
}

export mutation place(
  staff: Staff,
  edit db: State,
  edit tx: Tx,
  id: Text,
  seen: Seen<List<Terms>>,
) {
  spec today = (old db).conditions(old tx.now)
  claim if succeeds {
    state.only_alters(
      old db,
      db,
      old tx,
      (was, saved) => is_ordered_aboard(was, saved, today) and was.berth?.charter_id == id,
      tells_of_order,
    )
  }

  claim if succeeds {
    every change_id: Text {
      if db.is_aboard(change_id, id) { db.is_on_order(change_id) }
    }
  }

  // What they're charged for the boat comes to one fee, to the cent.
  claim if succeeds {
    (old db).ids_aboard(id).sum(change_id => fee_charged(db, change_id)) == db.charter_fee.units
  }

  // They're ordered at the very figures that the manager's page sent back.
  claim if succeeds {
    every terms in seen.value {
      db.saved_change(terms.change_id) is some(saved)
        and saved.stage is :ordered(order)
        and terms.quote == order
        and terms.berth == saved.berth
        and terms.revision == saved.revision
    }
  }

  (aboard, conditions) = (access.manager(staff).shared_charter(db, id), db.conditions(tx.now))
  check_unordered(aboard)
  if has_passed(plan_of(aboard).day, fiji_time.date(tx.now)) {
    fail calls.invalid("The boat's day has passed, so it can't be ordered until you move that day.")
  }

  if aboard.first_where(entry => entry.status(conditions) is :waiting | :declined) is some(held) {
    fail calls.invalid(
      "This can't be ordered until everyone who pays for “{held.change.request.title}” has approved their share."
    )
  }

  check_as_seen(aboard, seen, conditions)
  spec ids = db.ids_aboard(id)
  spec portions = db.portions_on(id)
  updates = aboard.map(entry => ordering(entry, conditions))
  prove every update in updates {
    db.changes.row(update.entry.id)?.owner == update.entry.wedding_id
      and db.saved_change(update.entry.id) is some(earlier)
      and earlier.berth?.charter_id == id
      and is_ordered_aboard(earlier, update.entry.change, conditions)
      and tells_of_order(update.action, earlier, update.entry.change)
  }

  db.put_changes(edit tx, updates)
  prove every change_id in ids {
    fee_charged(db, change_id) == (portions.get(change_id)?.part.units else 0)
  }

  proof sum_same(
    ids,
    change_id => fee_charged(db, change_id),
    change_id => portions.get(change_id)?.part.units else 0,
  )
}

// The changes stay together with their approvals, unless a sailing can bring one by now.
export mutation take_back(
  staff: Staff,
  edit db: State,
  edit tx: Tx,
  id: Text,
  seen: Seen<List<Terms>>,
) {
  claim if succeeds {
    every change_id: Text {
      if (old db).is_aboard(change_id, id) { not db.is_on_order(change_id) }
    }
  }

  berth = reopen(staff, edit db, edit tx, id, seen)
  dropping_off.from_charter(edit db, edit tx, staff, berth)
}

fn reopen(staff: Staff, edit db: State, edit tx: Tx, id: Str, seen: Seen<List<Terms>>) -> Berth? {
  claim if succeeds {
    state.only_alters(
      old db,
      db,
      old tx,
      (was, saved) => is_reopened(was, saved) and was.berth?.charter_id == id,
      (action, was, saved) => action is :took_back and is_reopened(was, saved),
    )
  }

  claim if succeeds {
    every change_id: Text {
      if (old db).is_aboard(change_id, id) { not db.is_on_order(change_id) }
    }
  }

  // The lines for any that then drop off have the manager's name as it was at first.
  claim account.name_of(db, tx.user_id) == account.name_of(old db, tx.user_id)

  aboard = access.manager(staff).shared_charter(db, id)
  updates = aboard.map(taking_back)
  check_as_seen(aboard, seen, db.conditions(tx.now))
  db.put_changes(edit tx, updates)
  aboard[0].change.berth
}

fn check_as_seen(aboard: [Entry], seen: Seen<List<Terms>>, conditions: Conditions) {
  seen.check_unchanged(aboard.map(entry => terms_of(entry, conditions)))
}

fn ordering(entry: Entry, conditions: Conditions) -> Update {
  claim if succeeds {
    is_update_of(entry, result)
      and (entry.change.berth is none
        or (is_ordered_aboard(entry.change, result.entry.change, conditions)
          and tells_of_order(result.action, entry.change, result.entry.change)))
  }

  claim if succeeds {
    result.entry.change.stage is :ordered(order)
      and entry.quote(conditions) == order
      and entry.portion?.part == order.delivery.fee()
  }

  var ordered = copy entry
  ordered.change.order_aboard(conditions, entry.portion)
  part = entry.portion?.part else panic("it has just been ordered at that part")
  Update { entry: ordered, action: :ordered_aboard(entry.change.request.cost + part, part) }
}

fn taking_back(entry: Entry) -> Update {
  claim if succeeds {
    is_update_of(entry, result)
      and is_reopened(entry.change, result.entry.change)
      and result.action is :took_back
  }

  var reopened = copy entry
  reopened.change.take_back_order()
  Update { entry: reopened, action: :took_back }
}

fn plan_of(aboard: [Entry]) -> Plan {
  day = aboard[0].change.berth?.day else panic("it's on board")
  Plan { day, change_ids: aboard.map(entry => entry.id) }
}

fn chosen_in(db: State, manager: Viewer, plan: Plan) -> List<Entry> {
  if not plan.change_ids.all(id => db.changes.has(id)) { fail calls.not_found() }
  manager.changes_among(db, plan.change_ids)
}

fn check_unordered(aboard: [Entry]) {
  if aboard.any(entry => entry.change.stage is not :open) {
    fail calls.invalid("This shared charter has been ordered, so it can only be taken back whole.")
  }
}

fn joining(entry: Entry, wedding_id: Str, berth: Berth, conditions: Conditions) -> Update {
  claim if succeeds {
    is_update_of(entry, result)
      and is_replanned(entry.change, result.entry.change, berth.charter_id, conditions)
  }

  claim if succeeds {
    tells_of_berth(result.action, entry.change, result.entry.change)
  }

  if why_not_late(entry, wedding_id, conditions) is some(reason) {
    fail calls.invalid("“{entry.change.request.title}” {reason}, so it can't join this charter.")
  }

  check_day_suits(entry, berth.day, conditions.now)
  var joined = copy entry
  joined.change.join(berth)
  Update { entry: joined, action: :joined(berth.day) }
}

// A change that's affected by a new plan either joins, leaves or moves to the new day.
fn replanning(
  entry: Entry,
  wedding_id: Str,
  plan: Plan,
  berth: Berth,
  conditions: Conditions,
) -> Update {
  spec is_affected = entry.change.berth != berth or not plan.change_ids.has(entry.id)
  claim if succeeds { is_update_of(entry, result) }
  claim if succeeds and is_affected {
    is_replanned(entry.change, result.entry.change, berth.charter_id, conditions)
      and tells_of_berth(result.action, entry.change, result.entry.change)
  }

  if entry.change.berth?.charter_id != berth.charter_id {
    return joining(entry, wedding_id, berth, conditions)
  }

  from = entry.change.berth?.day else panic("it's on board")
  entry.change.check_open()
  if not plan.change_ids.has(entry.id) { return leaving(entry, :taken_off) }

  check_is_to_come(berth.day, conditions.now, field: "day")
  check_day_suits(entry, berth.day, conditions.now)
  var moved = copy entry
  moved.change.berth = berth
  Update { entry: moved, action: :moved_boat(from, berth.day) }
}

fn why_not_late(entry: Entry, wedding_id: Str, conditions: Conditions) -> Text? {
  change = entry.change
  if entry.wedding_id != wedding_id { return "is for another wedding" }
  if change.stage is :ordered(_) { return "has already been ordered" }
  if change.stage is :withdrawn { return "has been withdrawn" }
  if change.berth is not none { return "is on another shared charter" }
  if change.request.is_overdue(conditions.now) { return "was needed on a day that has passed" }
  match change.request.quote(conditions).delivery {
    :by_sailing(_) => "can come on a sailing"
    :no_boat_yet => "is waiting for a sailing"
    :by_charter(_) => none
  }
}

fn check_day_suits(entry: Entry, day: time.Date, now: Moment) {
  (request, today) = (entry.change.request, fiji_time.date(now))
  if sharing.can_arrive(day, request.need) { return }
  limit: Text = if request.need.not_before is some(first_day) and day < first_day {
    "mustn't come before {day_text(first_day, today)}"
  } else {
    "is needed by {day_text(request.need.needed_by, today)}"
  }

  fail calls.invalid("“{request.title}” {limit}, so it can't come on {day_text(day, today)}.")
}
