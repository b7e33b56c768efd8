// A manager's decisions about a change. Each is tried before it's compared with what they saw,
// since a refusal such as "already ordered" tells them more than "this has changed".
import calls { Seen }
import server/backend { Staff, Tx }
import ./access
import ./change { Change }
import ./history { Action }
import ./shown { Terms, terms_of }
import ./state { State }

export mutation place(staff: Staff, edit db: State, edit tx: Tx, seen: Seen<Terms>) {
  var entry = access.manager(staff).change(db, seen.value.change_id)
  conditions = db.conditions(tx.now)
  terms = terms_of(entry, conditions)
  entry.change.order(conditions)
  seen.check_unchanged(terms)
  db.put_change(edit tx, entry, order_record(db, entry.change))
}

fn order_record(db: State, placed: Change) -> Action {
  :ordered(order) = placed.stage else panic("it has just been ordered")
  boat = if order.delivery is :by_sailing(id) { db.sailings.get(id)?.boat } else { none }
  :ordered(placed.request.cost + order.delivery.fee(), boat)
}

// For an order that was placed by mistake, or that was left on the wharf.
export mutation take_back(staff: Staff, edit db: State, edit tx: Tx, seen: Seen<Terms>) {
  var entry = access.manager(staff).change(db, seen.value.change_id)
  terms = terms_of(entry, db.conditions(tx.now))
  entry.change.take_back_order()
  seen.check_unchanged(terms)
  db.put_change(edit tx, entry, :took_back)
}

export mutation withdraw(staff: Staff, edit db: State, edit tx: Tx, seen: Seen<Terms>) {
  var entry = access.manager(staff).change(db, seen.value.change_id)
  terms = terms_of(entry, db.conditions(tx.now))
  entry.change.withdraw()
  seen.check_unchanged(terms)
  db.put_change(edit tx, entry, :withdrew)
}
