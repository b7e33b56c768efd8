// Asks a manager before an order is taken back, in words that are true on that day.
import time
import widgets/dialog
import ../../share/fiji_time
import ../../share/planning { charter_days }
import ../../src/shown { ShownChange }
import ./dates { day_text }
import ./desk_items { Item }

pub const overdue_warning: Str =
  "Nobody can answer for a change whose day has passed, until it's given a new one."

// `detail` is given today's date. They're asked afresh if midnight alters it before they answer.
pub fn confirm(title: Str, detail: fn(time.Date) -> Text) -> Bool {
  loop {
    asked = detail(fiji_time.date(Clock.now()))
    if not await dialog.confirm(title, asked, accept: "Take it back", is_destructive: true) {
      return false
    }

    if detail(fiji_time.date(Clock.now())) == asked { return true }
  }
}

pub fn change_detail(change: ShownChange, today: time.Date) -> Text {
  day = change.request.need.needed_by
  outcome: Text = if day < today {
    has_passed("The day that it was needed", day)
  } else {
    "If no sailing can still bring it, a charter fee is added once it's needed within {charter_days} days, and the payers are asked again."
  }

  "It comes off everyone's bill. {outcome}"
}

pub fn charter_detail(charter: Item, today: time.Date) -> Text {
  var outcome: Text = "They stay together with their approvals, and are planned again."
  if charter.berth() is some(berth) and berth.day < today {
    outcome = has_passed("The boat's day", berth.day)
  }

  if charter.changes.any(change => change.request.need.needed_by < today) {
    outcome.add(" {overdue_warning}")
  }

  "All {charter.changes.size} changes come off everyone's bill. {outcome}"
}

fn has_passed(what: Str, day: time.Date) -> Text {
  "{what}, {day_text(day)}, has passed, so it can't be ordered again until that day is moved."
}
