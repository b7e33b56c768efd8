// Finds the last sailing that can bring a change, or else waits for one, or falls back on a
// charter.
import time
import ./boats { Cargo, Sailing }
import ./fiji_time
import ./money { Price }

// Until a change is needed within this many days, a sailing may still be listed for it.
pub const charter_days = 30

// What has to reach the island, and when. `not_before` is for things that won't keep.
pub data Need { cargo: Cargo, needed_by: time.Date, not_before: time.Date? = none }
  where (not_before else needed_by) <= needed_by,
    "The first day can't be after the day it's needed."

// A negative number of days moves it earlier. Returns none if either day would leave the calendar.
pub fn Need.moved_by(self, days: Int) -> Need? {
  claim if result is some(moved) { is_moved_by(self, moved, days) }

  var not_before: time.Date? = none
  if @not_before is some(first_day) { not_before = try first_day.plus_days(days) }
  Need { ..self, needed_by: try @needed_by.plus_days(days), not_before }
}

pub spec fn is_moved_by(was: Need, moved: Need, days: Int) -> Bool {
  moved.cargo == was.cargo
    and moved.needed_by.day_number() == was.needed_by.day_number() + days
    and match (was.not_before, moved.not_before) {
      (some(from), some(to)) => to.day_number() == from.day_number() + days
      (none, none) => true
      else => false
    }
}

// Such a day is allowed, as for a farewell brunch, but nobody should agree to it unawares.
pub fn after_wedding_text(needed_by: time.Date, wedding_day: time.Date) -> Text? {
  days = time.days_between(wedding_day, needed_by)
  if days <= 0 { return none }
  "This is needed {days.with_noun("day", "days")} after the wedding."
}

pub type Delivery = by_sailing(id: Text) | by_charter(fee: Price) | no_boat_yet

pub fn Delivery.fee(self) -> Price {
  if self is :by_charter(fee) { fee } else { 0 }
}

// Why a sailing is of no use for a need, however early it's ordered.
pub type Obstacle = wrong_cargo | too_late | too_early

pub fn obstacle(sailing: Sailing, need: Need) -> Obstacle? {
  claim (result is none) == suits(sailing, need)

  if need.needed_by < sailing.arrives_on { return :too_late }
  if need.not_before is some(first_day) and sailing.arrives_on < first_day { return :too_early }
  if not sailing.carries.has(need.cargo) { return :wrong_cargo }
  none
}

pub spec fn suits(sailing: Sailing, need: Need) -> Bool {
  sailing.carries.has(need.cargo)
    and (need.not_before else sailing.arrives_on) <= sailing.arrives_on <= need.needed_by
}

pub fn can_bring(sailing: Sailing, need: Need, now: Moment) -> Bool {
  claim result == (suits(sailing, need) and now < sailing.deadline())

  now < sailing.deadline() and obstacle(sailing, need) is none
}

// `timetable` has each sailing with its id, in any order.
pub fn plan(need: Need, timetable: [(Text, Sailing)], charter_fee: Price, now: Moment) -> Delivery {
  claim is_best_plan(result, need, timetable, charter_fee, now)

  usable = timetable.filter(listed => can_bring(listed.1, need, now))
  if usable.max_by(listed => (listed.1.arrives_on, listed.1.deadline())) is some(last) {
    return :by_sailing(last.0)
  }

  days_left = time.days_between(fiji_time.date(now), need.needed_by)
  if days_left > charter_days { :no_boat_yet } else { :by_charter(charter_fee) }
}

// The day that a change with no boat yet would get the charter fee.
pub fn Need.fee_starts_on(self) -> time.Date {
  @needed_by.plus_days(-charter_days) else panic("it's needed well after today")
}

// The claims and the store's rules judge `plan` by this, so `plan` doesn't call it.
pub fn is_best_plan(
  delivery: Delivery,
  need: Need,
  timetable: [(Text, Sailing)],
  charter_fee: Price,
  now: Moment,
) -> Bool {
  has_no_sailing = timetable.all(other => not can_bring(other.1, need, now))
  is_far_off = need.needed_by.day_number() > fiji_time.date(now).day_number() + 30
  match delivery {
    // A sailing that's chosen can bring it, and no other that can is later.
    :by_sailing(id) => timetable.any(
      chosen => chosen.0 == id
        and can_bring(chosen.1, need, now)
        and timetable.all(
          other => not (can_bring(other.1, need, now) and is_later(other.1, chosen.1))
        )
    )

    // Nobody pays for a charter while a sailing could bring it, or there's time to list one.
    :by_charter(fee) => fee == charter_fee and has_no_sailing and not is_far_off
    :no_boat_yet => has_no_sailing and is_far_off
  }
}

fn is_later(sailing: Sailing, other: Sailing) -> Bool {
  other.arrives_on < sailing.arrives_on
    or (other.arrives_on == sailing.arrives_on and other.deadline() < sailing.deadline())
}
