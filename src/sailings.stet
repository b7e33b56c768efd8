// The timetable of supply boats and the charter fee, which the managers keep.
import calls { Edit, Seen }
import server/backend { Now, Staff, Tx }
import ../share/boat_days { check_is_to_come, has_passed }
import ../share/boats { Sailing }
import ../share/fiji_time
import ../share/money { Price }
import ../share/planning { Obstacle }
import ./access { Viewer }
import ./dropping_off
import ./state { State }

pub type Phase = taking_orders | closed | arrived

pub data Load { key change_id: Text, title: Text, couple: Text }

// `orders` are the changes that have been ordered on it.
pub data ListedSailing { key id: Text, sailing: Sailing, phase: Phase, orders: List<Load> }

// Lists them in the order that they arrive.
export query list(staff: Staff, db: State, now: Now) -> List<ListedSailing> {
  access.timetable(db, staff)
    .map(((id, sailing)) => listing(db, staff, id, sailing, now))
    .sorted_by(listed => (listed.sailing.arrives_on, listed.sailing.deadline()))
}

fn listing(db: State, staff: Staff, id: Str, sailing: Sailing, now: Moment) -> ListedSailing {
  orders = access.manager(staff).orders_on(db, id).map(entry => Load {
    change_id: entry.id,
    title: entry.change.request.title,
    couple: access.wedding_of(db, entry).couple,
  })

  ListedSailing { id, sailing, phase: phase_of(sailing, now), orders }
}

fn phase_of(sailing: Sailing, now: Moment) -> Phase {
  if has_passed(sailing.arrives_on, fiji_time.date(now)) { return :arrived }
  if now < sailing.deadline() { :taking_orders } else { :closed }
}

// allow(mass-assignment): A manager sets every field of a sailing.
export mutation add(staff: Staff, edit db: State, edit tx: Tx, sailing: Sailing) -> Text {
  check_is_to_come(sailing.arrives_on, tx.now, field: "arrives_on")
  id = tx.new_id()
  db.sailings.insert(id, sailing)
  dropping_off.from_every_charter(edit db, edit tx, staff)
  id
}

// allow(mass-assignment): A manager sets every field of a sailing.
export mutation update(
  staff: Staff,
  edit db: State,
  edit tx: Tx,
  id: Text,
  edited: Edit<Sailing>,
) -> Sailing {
  saved = access.sailing(db, staff, id)
  sailing = edited.over(saved)
  if sailing.arrives_on != saved.arrives_on {
    check_is_to_come(sailing.arrives_on, tx.now, field: "arrives_on")
  }

  check_orders_fit(db, access.manager(staff), id, sailing)
  db.sailings.put(id, sailing)
  dropping_off.from_every_charter(edit db, edit tx, staff)
  sailing
}

fn check_orders_fit(db: State, manager: Viewer, sailing_id: Str, sailing: Sailing) {
  proved require manager.is_manager
  claim succeeds == every id: Text {
    if db.saved_change(id) is some(saved) and saved.is_ordered_on(sailing_id) {
      planning.suits(sailing, saved.request.need)
    }
  }

  for entry in manager.orders_on(db, sailing_id) {
    request = entry.change.request
    obstacle = planning.obstacle(sailing, request.need) else continue
    fail calls.invalid(
      "“{request.title}” is ordered on this sailing, and {consequence(obstacle)}. Take back that order first."
    )
  }
}

table consequence(obstacle: Obstacle) -> Str {
  :wrong_cargo => "couldn't be carried"
  :too_late    => "would come too late"
  :too_early   => "would come too early"
}

// Its orders are taken back, and so are planned again.
// allow(mass-assignment): What they saw is only compared.
export mutation cancel(staff: Staff, edit db: State, edit tx: Tx, seen: Seen<ListedSailing>) {
  id = seen.value.id
  listed = listing(db, staff, id, access.sailing(db, staff, id), tx.now)
  if listed.phase is :arrived { fail calls.invalid("That boat has already arrived.") }
  seen.check_unchanged(listed)

  take_back_orders(edit db, edit tx, access.manager(staff), id, listed.sailing.boat)
  db.sailings.remove(id)
}

fn take_back_orders(edit db: State, edit tx: Tx, manager: Viewer, sailing_id: Str, boat: Text) {
  spec line = state.line_by(old tx, :canceled_sailing(boat))
  proved require manager.is_manager
  claim if succeeds { state.only_takes_back(sailing_id, old db, db, line) }
  claim if succeeds {
    every id: Text {
      if db.saved_change(id) is some(saved) { not saved.is_ordered_on(sailing_id) }
    }
  }

  orders = manager.orders_on(db, sailing_id)
  for done, order in orders {
    invariant state.only_takes_back(sailing_id, old db, db, line)
    invariant every i in 0..done { db.saved_change(orders[i].id)?.stage is some(:open) }

    var entry = manager.change(db, order.id)
    entry.change.take_back_order()
    db.put_change(edit tx, entry, :canceled_sailing(boat))
  }
}

export query charter_fee(_: Staff, db: State) -> Price { db.charter_fee }

export mutation set_charter_fee(_: Staff, edit db: State, fee: Edit<Price>) -> Price {
  db.charter_fee = fee.over(db.charter_fee)
  db.charter_fee
}
