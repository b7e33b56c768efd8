// A manager's decisions about a change. Each is tried before it's compared with what they saw,
// since a refusal such as "already ordered" tells them more than "this has changed".
import calls { Seen }
import server/backend { Staff, Tx }
import ./access
import ./change { Change }
import ./change_rules
import ./dropping_off
import ./history { Action }
import ./shown { Terms, terms_of }
import ./state { State }

export mutation place(staff: Staff, edit db: State, edit tx: Tx, seen: Seen<Terms>) {
  spec id = seen.value.change_id
  claim if succeeds {
    (old db).saved_change(id) is some(was)
      and db.saved_change(id) is some(saved)
      and was.stage is :open
      and was.berth is none
      and saved.stage is :ordered(_)
      and identical(saved, Change { ..was, stage: saved.stage, order_count: saved.order_count })
      and state.only_edits(id, old db, db, state.line_by(tx, order_record(old db, saved)))
  }

  claim if succeeds and db.saved_change(id) is some(saved) {
    change_rules.shares_add_up(saved)
      and change_rules.charges_are_approved(saved)
      and change_rules.shares_follow_parts(saved)
      and change_rules.goes_the_best_way(saved, db.conditions(tx.now))
      and change_rules.is_ordered_in_time(saved, tx.now)
      and change_rules.is_not_chartered_early(saved, tx.now)
  }

  // The rules would all hold if every order were refused, so this says when one isn't.
  claim if (old db).saved_change(id) is some(was) {
    today = (old db).conditions(old tx.now)
    ready = Terms {
      change_id: id,
      revision: was.revision,
      order_count: was.order_count,
      status: :ready,
      quote: was.quote(today),
      berth: none,
    }

    succeeds == (was.status(today) is :ready and was.berth is none and seen.value == ready)
  }

  var entry = access.manager(staff).change(db, seen.value.change_id)
  conditions = db.conditions(tx.now)
  terms = terms_of(entry, conditions)
  entry.change.order(conditions)
  seen.check_unchanged(terms)
  db.put_change(edit tx, entry, order_record(db, entry.change))
}

fn order_record(db: State, placed: Change) -> Action {
  :ordered(order) = placed.stage else panic("it has just been ordered")
  boat = if order.delivery is :by_sailing(id) { db.sailings.get(id)?.boat } else { none }
  :ordered(placed.request.cost + order.delivery.fee(), boat)
}

// For an order that was placed by mistake, or that was left on the wharf.
export mutation take_back(staff: Staff, edit db: State, edit tx: Tx, seen: Seen<Terms>) {
  spec id = seen.value.change_id
  claim if succeeds {
    state.only_edits(id, old db, db, state.line_by(tx, :took_back))
      and (old db).saved_change(id) is some(was)
      and was.stage is :ordered(_)
      and was.berth is none
      and identical(db.saved_change(id), some(Change { ..was, stage: :open }))
      and is_as_seen(was, seen.value)
  }

  var entry = access.manager(staff).change(db, seen.value.change_id)
  terms = terms_of(entry, db.conditions(tx.now))
  entry.change.take_back_order()
  if entry.change.berth is not none {
    fail calls.invalid("This is on a shared charter, which can only be taken back whole.")
  }

  seen.check_unchanged(terms)
  db.put_change(edit tx, entry, :took_back)
}

export mutation withdraw(staff: Staff, edit db: State, edit tx: Tx, seen: Seen<Terms>) {
  spec id = seen.value.change_id
  claim if succeeds {
    state.only_edits_and_takes_off(id, old db, db, state.line_by(tx, :withdrew))
      and (old db).saved_change(id) is some(was)
      and was.stage is :open
      and (was.berth is not none or state.only_edits(id, old db, db, state.line_by(tx, :withdrew)))
      and identical(db.saved_change(id), some(Change { ..was, stage: :withdrawn, berth: none }))
      and is_as_seen(was, seen.value)
  }

  var entry = access.manager(staff).change(db, seen.value.change_id)
  terms = terms_of(entry, db.conditions(tx.now))
  entry.change.withdraw()
  seen.check_unchanged(terms)
  db.put_change(edit tx, entry, :withdrew)
  if entry.change.berth is none { return }

  left = dropping_off.leaving(entry, :withdrawn)
  db.put_change(edit tx, left.entry, left.action)
  dropping_off.from_charter(edit db, edit tx, staff, entry.change.berth)
}

// Whether the change has been neither edited nor ordered since the manager saw it.
spec fn is_as_seen(saved: Change, seen: Terms) -> Bool {
  saved.revision == seen.revision and saved.order_count == seen.order_count
}
