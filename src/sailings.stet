// The timetable of supply boats, which the managers keep.
import server/backend { Now, Staff, Tx }
import ../share/boats { Sailing }
import ../share/fiji_time
import ./access
import ./state { State }

pub type Phase = taking_orders | closed | arrived

pub data ListedSailing { key id: Text, sailing: Sailing, phase: Phase }

// Lists them in the order that they arrive.
export query list(staff: Staff, db: State, now: Now) -> List<ListedSailing> {
  access.timetable(db, staff)
    .map(((id, sailing)) => ListedSailing { id, sailing, phase: phase_of(sailing, now) })
    .sorted_by(listed => (listed.sailing.arrives_on, listed.sailing.deadline()))
}

fn phase_of(sailing: Sailing, now: Moment) -> Phase {
  if now < sailing.deadline() { return :taking_orders }
  if sailing.arrives_on < fiji_time.date(now) { :arrived } else { :closed }
}

// allow(mass-assignment): A manager sets every field of a sailing.
export mutation add(_: Staff, edit db: State, edit tx: Tx, sailing: Sailing) -> Text {
  id = tx.new_id()
  db.sailings.insert(id, sailing)
  id
}
