// Moves a wedding's open changes along with its day. An order is never altered, so it stays put.
import calls { Seen }
import server/backend { Staff, Tx }
import ../share/fiji_time
import ./access
import ./change { Request }
import ./dropping_off
import ./state { Entry, State, Update }

// The revision of each change that's to move, by id. Moving raises them, so a save that arrives
// again is refused even if the wedding is back on its old day by then.
pub type Revisions = Map<Text, Int>

pub fn move_changes(
  edit db: State,
  edit tx: Tx,
  staff: Staff,
  wedding_id: Str,
  days: Int,
  seen: Seen<Revisions?>,
) {
  open = access.manager(staff).changes_in(db, wedding_id).filter(it => it.change.stage is :open)
  seen.check_unchanged(Map.of(open, entry => (copy entry.id, entry.change.revision)))
  db.put_changes(edit tx, open.map(entry => moved(entry, days, tx.now)))
  dropping_off.from_charters_of(edit db, edit tx, staff, wedding_id)
}

fn moved(entry: Entry, days: Int, now: Moment) -> Update {
  was = entry.change.request
  need = was.need.moved_by(days)
    else fail calls.invalid("“{was.title}” can't be moved that far.", field: "day")
  request = Request { ..was, need }
  if request.is_overdue(now) {
    day = fiji_time.day_text(need.needed_by, fiji_time.date(now))
    fail calls.invalid(
      "“{was.title}” would then be needed on {day}, which has already passed in Fiji.",
      field: "day",
    )
  }

  var edited = copy entry
  edited.change.revise(request)
  Update { entry: edited, action: :edited(was, request) }
}
