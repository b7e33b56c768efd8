// Late changes of one wedding can share a charter, and so its fee.
import calls { Edit, Seen }
import time
import server/backend { Now, Staff, Tx, User }
import ../share/fiji_time { day_text }
import ../share/sharing
import ./access { Viewer }
import ./change { Berth, Conditions }
import ./dropping_off { leaving }
import ./shown { ShownChange, Terms, show, terms_of }
import ./state { Entry, State, Update }

// What a manager chooses: the day that the boat arrives, and what it brings.
pub data Plan { day: time.Date, change_ids: List<Text> }

// Lists its changes, oldest first.
export query one(user: User, db: State, now: Now, id: Text) -> List<ShownChange> {
  (viewer, conditions) = (access.viewer(user), db.conditions(now))
  viewer.shared_charter(db, id).map(entry => show(db, viewer, entry, conditions))
}

export query saved_plan(staff: Staff, db: State, id: Text) -> Plan {
  plan_of(access.manager(staff).shared_charter(db, id))
}

export mutation make(
  staff: Staff,
  edit db: State,
  edit tx: Tx,
  wedding_id: Text,
  plan: Plan,
) -> Text {
  manager = access.manager(staff)
  _ = manager.wedding(db, wedding_id)
  chosen = chosen_in(db, manager, plan)
  if chosen.size < 2 {
    fail calls.invalid("Choose two or more changes to share the boat.")
  }

  check_is_to_come(plan.day, tx.now)

  (berth, conditions) = (Berth { charter_id: tx.new_id(), day: plan.day }, db.conditions(tx.now))
  db.put_changes(edit tx, chosen.map(entry => joining(entry, wedding_id, berth, conditions)))
  berth.charter_id
}

// Adds changes, takes them off or moves the day. With fewer than two left, the charter ends.
export mutation alter(
  staff: Staff,
  edit db: State,
  edit tx: Tx,
  id: Text,
  edited: Edit<Plan>,
) -> Plan {
  manager = access.manager(staff)
  aboard = manager.shared_charter(db, id)
  check_unordered(aboard)
  was = plan_of(aboard)
  plan = edited.over(was)
  chosen = chosen_in(db, manager, plan)
  if chosen.size < 2 {
    db.put_changes(edit tx, aboard.map(entry => leaving(entry, :ended)))
    return plan
  }

  if plan.day != was.day { check_is_to_come(plan.day, tx.now) }
  (berth, conditions) = (Berth { charter_id: id, day: plan.day }, db.conditions(tx.now))
  updates = manager.changes_among(db, was.change_ids + plan.change_ids).filter_map(entry => {
    if entry.change.berth?.charter_id != id {
      return joining(entry, aboard[0].wedding_id, berth, conditions)
    }

    if not plan.change_ids.has(entry.id) { return leaving(entry, :taken_off) }
    if plan.day == was.day { none } else { moving(entry, was.day, berth, conditions.now) }
  })

  db.put_changes(edit tx, updates)
  Plan { day: plan.day, change_ids: chosen.map(entry => entry.id) }
}

// Here and below, `seen` has the terms of each change on board, oldest first.
export mutation break_up(
  staff: Staff,
  edit db: State,
  edit tx: Tx,
  id: Text,
  seen: Seen<List<Terms>>,
) {
  aboard = access.manager(staff).shared_charter(db, id)
  check_unordered(aboard)
  check_as_seen(aboard, seen, db.conditions(tx.now))
  db.put_changes(edit tx, aboard.map(entry => leaving(entry, :ended)))
}

export mutation place(
  staff: Staff,
  edit db: State,
  edit tx: Tx,
  id: Text,
  seen: Seen<List<Terms>>,
) {
  (aboard, conditions) = (access.manager(staff).shared_charter(db, id), db.conditions(tx.now))
  check_unordered(aboard)
  if plan_of(aboard).day < fiji_time.date(tx.now) {
    fail calls.invalid("The boat's day has passed, so it can't be ordered until you move that day.")
  }

  if aboard.first_where(entry => entry.status(conditions) is :waiting | :declined) is some(held) {
    fail calls.invalid(
      "This can't be ordered until everyone who pays for “{held.change.request.title}” has approved their share."
    )
  }

  check_as_seen(aboard, seen, conditions)
  db.put_changes(edit tx, aboard.map(entry => ordering(entry, conditions)))
}

// The changes stay together with their approvals, unless a sailing can bring one by now.
export mutation take_back(
  staff: Staff,
  edit db: State,
  edit tx: Tx,
  id: Text,
  seen: Seen<List<Terms>>,
) {
  aboard = access.manager(staff).shared_charter(db, id)
  updates = aboard.map(taking_back)
  check_as_seen(aboard, seen, db.conditions(tx.now))
  db.put_changes(edit tx, updates)
  dropping_off.from_charter(edit db, edit tx, staff, aboard[0].change.berth)
}

fn check_as_seen(aboard: [Entry], seen: Seen<List<Terms>>, conditions: Conditions) {
  seen.check_unchanged(aboard.map(entry => terms_of(entry, conditions)))
}

fn ordering(entry: Entry, conditions: Conditions) -> Update {
  var ordered = copy entry
  ordered.change.order_aboard(conditions, entry.portion)
  part = entry.portion?.part else panic("it has just been ordered at that part")
  Update { entry: ordered, action: :ordered_aboard(entry.change.request.cost + part, part) }
}

fn taking_back(entry: Entry) -> Update {
  var reopened = copy entry
  reopened.change.take_back_order()
  Update { entry: reopened, action: :took_back }
}

fn plan_of(aboard: [Entry]) -> Plan {
  day = aboard[0].change.berth?.day else panic("it's on board")
  Plan { day, change_ids: aboard.map(entry => entry.id) }
}

fn chosen_in(db: State, manager: Viewer, plan: Plan) -> List<Entry> {
  if not plan.change_ids.all(id => db.changes.has(id)) { fail calls.not_found() }
  manager.changes_among(db, plan.change_ids)
}

fn check_unordered(aboard: [Entry]) {
  if aboard.any(entry => entry.change.stage is not :open) {
    fail calls.invalid("This shared charter has been ordered, so it can only be taken back whole.")
  }
}

fn check_is_to_come(day: time.Date, now: Moment) {
  if day < fiji_time.date(now) {
    fail calls.invalid("That day has already passed in Fiji.", field: "day")
  }
}

fn joining(entry: Entry, wedding_id: Str, berth: Berth, conditions: Conditions) -> Update {
  if why_not_late(entry, wedding_id, conditions) is some(reason) {
    fail calls.invalid("“{entry.change.request.title}” {reason}, so it can't join this charter.")
  }

  check_day_suits(entry, berth.day, conditions.now)
  var joined = copy entry
  joined.change.join(berth)
  Update { entry: joined, action: :joined(berth.day) }
}

fn moving(entry: Entry, from: time.Date, berth: Berth, now: Moment) -> Update {
  check_day_suits(entry, berth.day, now)
  var moved = copy entry
  moved.change.berth = berth
  Update { entry: moved, action: :moved_boat(from, berth.day) }
}

fn why_not_late(entry: Entry, wedding_id: Str, conditions: Conditions) -> Text? {
  change = entry.change
  if entry.wedding_id != wedding_id { return "is for another wedding" }
  if change.stage is :ordered(_) { return "has already been ordered" }
  if change.stage is :withdrawn { return "has been withdrawn" }
  if change.berth is not none { return "is on another shared charter" }
  if change.request.is_overdue(conditions.now) { return "was needed on a day that has passed" }
  match change.request.quote(conditions).delivery {
    :by_sailing(_) => "can come on a sailing"
    :no_boat_yet => "is waiting for a sailing"
    :by_charter(_) => none
  }
}

fn check_day_suits(entry: Entry, day: time.Date, now: Moment) {
  (request, today) = (entry.change.request, fiji_time.date(now))
  if sharing.can_arrive(day, request.need) { return }
  limit: Text = if request.need.not_before is some(first_day) and day < first_day {
    "mustn't come before {day_text(first_day, today)}"
  } else {
    "is needed by {day_text(request.need.needed_by, today)}"
  }

  fail calls.invalid("“{request.title}” {limit}, so it can't come on {day_text(day, today)}.")
}
