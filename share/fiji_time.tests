// Scenes start on Monday 1 March 2027, at 9 pm in Fiji.
pub fn march(day: Int) -> time.Date { time.Date.of(2027, 3, day) else panic("not in March") }

pub fn day_of(text: Str) -> time.Date { time.Date.parse(text) else panic("not a day") }

pub fn oclock(hour: Int) -> time.TimeOfDay {
  time.TimeOfDay.of(hour, 0, 0) else panic("not an hour")
}

fn utc(text: Str) -> Moment { time.parse(text) else panic("not a time") }

test "Fiji's day begins at noon in UTC" {
  expect date(utc("2027-03-01T11:59:59Z")) == march(1)
  expect date(utc("2027-03-01T12:00:00Z")) == march(2)
  expect end_of(march(1)) == utc("2027-03-01T12:00:00Z")
  expect moment_at(march(2), oclock(9)) == utc("2027-03-01T21:00:00Z")
}

test "a deadline at any hour falls on its own day in Fiji, twelve hours ahead of UTC" (days: u16) {
  (day, hour) = (march(1).plus_days(days) else panic("that's within 180 years"), each(0..24))
  deadline = moment_at(day, oclock(hour))
  expect deadline == utc("{day}T{hour.zero_pad(2)}:00:00+12:00")
  expect date(deadline) == day and deadline < end_of(day)
  expect date(end_of(day) - 1ms) == day and date(end_of(day)) > day
}

test "times are written as a clock in Fiji shows them" {
  expect moment_text(utc("2027-02-28T12:05:00Z"), march(1)) == "Mon 1 Mar, 12:05 am"
  expect moment_text(utc("2027-03-07T00:00:00Z"), march(1)) == "Sun 7 Mar, 12:00 pm"
  expect moment_text(utc("2027-12-31T05:30:00Z"), march(1)) == "Fri 31 Dec, 5:30 pm"
  expect moment_text(utc("2027-12-31T12:00:00Z"), march(1)) == "Sat 1 Jan 2028, 12:00 am"
}
