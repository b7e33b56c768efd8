// Takes changes off a shared charter that no longer suits them. A mutation calls this after saving
// whatever may have caused that. The clock never does, since it only closes sailings and brings the
// day that's needed nearer.
import server/backend { Staff, Tx }
import ../share/planning { Need }
import ../share/sharing { Berth }
import ./access
import ./change { Change, Conditions }
import ./history { Departure }
import ./state { Entry, State, Update }

pub fn from_charter(edit db: State, edit tx: Tx, staff: Staff, berth: Berth?) {
  claim state.only_takes_off(old db, db, old tx)
  claim if berth is none { identical(db, old db) }

  charter_id = berth?.charter_id else return
  updates = departures(access.manager(staff).aboard(db, charter_id), db.conditions(tx.now))
  db.put_changes(edit tx, updates)
}

pub fn from_charters_of(edit db: State, edit tx: Tx, staff: Staff, wedding_id: Str) {
  claim succeeds == (db.weddings.row(wedding_id) is not none)
  claim if succeeds { state.only_takes_off(old db, db, old tx) }
  claim every id: Text {
    (old db).changes.row(id)?.owner == wedding_id
      or identical(db.changes.row(id), (old db).changes.row(id))
  }

  updates = departures(access.manager(staff).changes_in(db, wedding_id), db.conditions(tx.now))
  db.put_changes(edit tx, updates)
}

pub fn from_every_charter(edit db: State, edit tx: Tx, staff: Staff) {
  claim state.only_takes_off(old db, db, old tx)

  updates = departures(access.manager(staff).open_changes(db), db.conditions(tx.now))
  db.put_changes(edit tx, updates)
}

// If any of a charter's changes is among `entries`, all of them have to be.
fn departures(entries: [Entry], conditions: Conditions) -> List<Update> {
  claim if entries.strictly_sorted((a, b) => a.id < b.id) {
    result.strictly_sorted((a, b) => a.entry.id < b.entry.id)
  }

  claim every update in result {
    update.action is :left(_) and any entry in entries {
      update.entry.id == entry.id
        and update.entry.wedding_id == entry.wedding_id
        and state.is_taken_off(entry.change, update.entry.change)
    }
  }

  var staying = Map<Text, Int>()  // by charter id
  for entry in entries {
    berth = entry.change.berth else continue
    if misfit(entry.change.request.need, berth, conditions) is none {
      staying.get_or_insert(berth.charter_id, 0) += 1
    }
  }

  entries.filter_map(entry => {
    berth = try entry.change.berth
    if entry.change.stage is not :open { return none }
    if misfit(entry.change.request.need, berth, conditions) is some(cause) {
      return leaving(entry, cause)
    }

    if staying.get(berth.charter_id) == 1 { leaving(entry, :ended) } else { none }
  })
}

// Returns none if a change with this need keeps its berth.
pub fn misfit(need: Need, berth: Berth, conditions: Conditions) -> Departure? {
  match planning.plan(need, conditions.timetable, conditions.charter_fee, conditions.now) {
    :by_sailing(_) => :has_sailing
    :no_boat_yet => :too_far_off
    :by_charter(_) => if sharing.can_arrive(berth.day, need) { none } else { :wrong_day }
  }
}

pub fn leaving(entry: Entry, cause: Departure) -> Update {
  Update {
    entry: Entry { ..entry, change: Change { ..entry.change, berth: none } },
    action: :left(cause),
  }
}
