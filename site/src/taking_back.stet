// Asks a manager before an order is taken back, in words that are true on that day.
import time
import widgets/dialog
import ../../share/boat_days { charter_day, has_passed }
import ../../share/fiji_time
import ../../share/planning { charter_days }
import ../../src/shown { ShownChange }
import ./dates { day_text }
import ./desk_items { DeskItem }

pub const overdue_warning: Str =
  "Nobody can answer for a change whose day has passed, until it's given a new one."

// `detail` is given today's date. They're asked afresh if midnight alters it before they answer.
pub fn confirm(title: Str, detail: fn(time.Date) -> Text) -> Bool {
  loop {
    asked = detail(fiji_time.date(Clock.now()))
    if not await dialog.confirm(title, asked, accept: "Take it back", is_destructive: true) {
      return false
    }

    if detail(fiji_time.date(Clock.now())) == asked { return true }
  }
}

pub fn change_detail(change: ShownChange, today: time.Date) -> Text {
  outcome = too_late_warning(change, today)
    else "If no sailing can still bring it, a charter fee is added once it's needed within {charter_days} days, and the payers are asked again."
  "It comes off everyone's bill. {outcome}"
}

pub fn charter_detail(charter: DeskItem, today: time.Date) -> Text {
  var outcome = too_late_warning(charter.changes[0], today)
    else "They stay together with their approvals, and are planned again."
  if charter.changes.any(change => has_passed(change.request.need.needed_by, today)) {
    outcome.add(" {overdue_warning}")
  }

  "All {charter.changes.size} changes come off everyone's bill. {outcome}"
}

// A charter is the last resort, so this is none for as long as one could still bring it.
fn too_late_warning(change: ShownChange, today: time.Date) -> Text? {
  day = charter_day(change.request.need, change.terms.berth)
  if not has_passed(day, today) { return none }
  what = if change.terms.berth is none { "The day that it was needed" } else { "The boat's day" }
  "{what}, {day_text(day)}, has passed, so it can't be ordered again until that day is moved."
}
