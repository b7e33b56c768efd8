// The charters in the timetable: each shared one, and each that's ordered for one change.
import time
import server/backend { Now, Staff }
import ../share/boat_days
import ../share/fiji_time
import ./access
import ./change { Status }
import ./state { State }

pub data ListedChange { key change_id: Text, title: Text, status: Status }

// `id` is the shared charter's, or else its one change's.
pub data ListedCharter {
  key id: Text,
  day: time.Date,
  has_passed: Bool,
  couple: Text,
  is_shared: Bool,
  is_ordered: Bool,
  load: List<ListedChange> = [],
}

// Lists them in the order that they arrive.
export query list(staff: Staff, db: State, now: Now) -> List<ListedCharter> {
  conditions = db.conditions(now)
  var charters = Map<Text, ListedCharter>()
  for entry in access.manager(staff).chartered(db) {
    (request, berth) = (entry.change.request, entry.change.berth)
    (id, day) = (berth?.charter_id else entry.id, boat_days.charter_day(request.need, berth))
    edit listed = charters.get_or_insert(id, ListedCharter {
      id,
      day,
      has_passed: boat_days.has_passed(day, fiji_time.date(now)),
      couple: access.wedding_of(db, entry).couple,
      is_shared: berth is not none,
      is_ordered: entry.change.stage is :ordered(_),
    })

    listed.load.push(ListedChange {
      change_id: entry.id,
      title: request.title,
      status: entry.status(conditions),
    })
  }

  charters.values().sorted_by(listed => listed.day)
}
