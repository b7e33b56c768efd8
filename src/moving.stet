// Moves a wedding's open changes along with its day. An order is never altered, so it stays put.
import calls { Seen }
import server/backend { Staff, Tx }
import ../share/fiji_time
import ./access
import ./account
import ./change { Request }
import ./dropping_off
import ./state { Entry, State, Update }

// What a move's `Seen` holds: the revision of each change that's to move, by id. Moving raises
// them, so a save that arrives again is refused even if the wedding is back on its old day by then.
pub type Revisions = Map<Text, Int>

pub fn move_changes(
  edit db: State,
  edit tx: Tx,
  staff: Staff,
  wedding_id: Str,
  days: Int,
  seen: Seen<Revisions?>,
) {
  proved require days != 0
  claim if succeeds { state.only_moves(days, old db, db, old tx) }
  claim if succeeds {
    moves_as_seen(wedding_id, days, seen.value, old db, db, tx.now)
  }

  claim identical(db.weddings, (old db).weddings)
  claim if fails { identical(db, old db) }

  move_open_changes(edit db, edit tx, staff, wedding_id, days, seen)
  dropping_off.from_charters_of(edit db, edit tx, staff, wedding_id)
}

fn move_open_changes(
  edit db: State,
  edit tx: Tx,
  staff: Staff,
  wedding_id: Str,
  days: Int,
  seen: Seen<Revisions?>,
) {
  proved require days != 0
  claim if succeeds {
    state.only_alters(
      old db,
      db,
      old tx,
      (was, saved) => state.is_moved(was, saved, days) and saved.berth == was.berth,
      (action, was, saved) => state.tells_of_move(action, was, saved, days),
    )
  }

  claim if succeeds {
    moves_as_seen(wedding_id, days, seen.value, old db, db, tx.now)
  }

  claim if succeeds { db.weddings.row(wedding_id) is not none } else { identical(db, old db) }

  // The lines for any that then drop off have the manager's name as it was at first.
  claim account.name_of(db, tx.user_id) == account.name_of(old db, tx.user_id)

  open = access.manager(staff).changes_in(db, wedding_id).filter(it => it.change.stage is :open)
  seen.check_unchanged(Map.of(open, entry => (copy entry.id, entry.change.revision)))
  updates = open.map(entry => moved(entry, days, tx.now))
  prove open.strictly_sorted((a, b) => a.id < b.id)
  prove updates.strictly_sorted((a, b) => a.entry.id < b.entry.id)
  prove every update in updates {
    db.changes.row(update.entry.id)?.owner == update.entry.wedding_id
      and update.entry.wedding_id == wedding_id
      and db.saved_change(update.entry.id) is some(earlier)
      and update.entry.change.berth == earlier.berth
      and state.tells_of_move(update.action, earlier, update.entry.change, days)
  }

  db.put_changes(edit tx, updates)
}

// Whether each open change of this wedding went by `days`, from the revision that the manager saw,
// to a day that hasn't passed, and every other change is as it was.
pub spec fn moves_as_seen(
  wedding_id: Str,
  days: Int,
  seen: Revisions?,
  before: State,
  after: State,
  now: Moment,
) -> Bool {
  every id: Text {
    if before.changes.row(id)?.owner == wedding_id
        and before.saved_change(id) is some(was)
        and was.stage is :open {
      after.saved_change(id) is some(saved)
        and state.is_moved(was, saved, days)
        and seen?.get(id) == was.revision
        and fiji_time.date(now) <= saved.request.need.needed_by
    } else {
      identical(after.changes.row(id), before.changes.row(id))
    }
  }
}

fn moved(entry: Entry, days: Int, now: Moment) -> Update {
  proved require days != 0
  claim if succeeds {
    result.entry.id == entry.id
      and result.entry.wedding_id == entry.wedding_id
      and result.entry.change.berth == entry.change.berth
      and state.tells_of_move(result.action, entry.change, result.entry.change, days)
      and fiji_time.date(now) <= result.entry.change.request.need.needed_by
  }

  was = entry.change.request
  need = was.need.moved_by(days)
    else fail calls.invalid("“{was.title}” can't be moved that far.", field: "day")
  request = Request { ..was, need }
  if request.is_overdue(now) {
    day = fiji_time.day_text(need.needed_by, fiji_time.date(now))
    fail calls.invalid(
      "“{was.title}” would then be needed on {day}, which has already passed in Fiji.",
      field: "day",
    )
  }

  var edited = copy entry
  edited.change.revise(request)
  Update { entry: edited, action: :edited(was, request) }
}
