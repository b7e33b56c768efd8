// Which day a charter comes, and when a day is over. The store's rules and the claims of
// `Change.status` work these out for themselves, so that one slip can't change both.
import calls
import time
import ./fiji_time
import ./planning { Need }
import ./sharing { Berth }

// A shared charter has a day of its own. One for a single change comes on the day that it's needed.
pub fn charter_day(need: Need, berth: Berth?) -> time.Date { berth?.day else need.needed_by }

// A charter needs no notice, so it can be ordered until its day has passed.
pub fn has_missed_charter(need: Need, berth: Berth?, today: time.Date) -> Bool {
  has_passed(charter_day(need, berth), today)
}

// A day lasts until the midnight that ends it.
pub fn has_passed(day: time.Date, today: time.Date) -> Bool { day < today }

// Refuses a day that a manager has typed in `field`.
pub fn check_is_to_come(day: time.Date, now: Moment, field: Str) {
  if has_passed(day, fiji_time.date(now)) {
    fail calls.invalid("That day has already passed in Fiji.", field: field)
  }
}
