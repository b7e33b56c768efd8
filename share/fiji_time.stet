// The resort's calendar and clock. Relatives read these from all over the world, but a deadline is
// always the one at the jetty.
import time

// Fiji has had no summer time since 2021.
const utc_offset = 12h

const weekdays: [Str; 7] = ["Mon", "Tue", "Wed", "Thu", "Fri", "Sat", "Sun"]

pub fn date(moment: Moment) -> time.Date { time.date(moment + utc_offset) }

pub fn moment_at(day: time.Date, clock: time.TimeOfDay) -> Moment { day.at(clock) - utc_offset }

pub fn end_of(day: time.Date) -> Moment { day.start_of_day() + 24h - utc_offset }

pub fn weekday_text(day: time.Date) -> Text { weekdays[day.weekday() - 1] }

pub fn month_text(day: time.Date) -> Text { time.month_names[day.month - 1].first_bytes(3) }

// This leaves out the year only if it's today's.
pub fn day_text(day: time.Date, today: time.Date) -> Text {
  if day.year == today.year { short_text(day) } else { day_and_year_text(day) }
}

pub fn day_and_year_text(day: time.Date) -> Text { "{short_text(day)} {day.year}" }

fn short_text(day: time.Date) -> Text { "{weekday_text(day)} {day.day} {month_text(day)}" }

pub fn moment_text(moment: Moment, today: time.Date) -> Text {
  clock = time.time_of_day(moment + utc_offset)
  hour = (clock.hour + 11) % 12 + 1
  half = if clock.hour < 12 { "am" } else { "pm" }
  "{day_text(date(moment), today)}, {hour}:{clock.minute.zero_pad(2)} {half}"
}
