// Dates as the page writes them. Whether one needs its year depends on today in Fiji.
import time
import ../../share/fiji_time

pub var today = fiji_time.date(Clock.now())

// A screen may be left open over New Year.
task follow_the_calendar {
  loop {
    await sleep(1m)
    @today = fiji_time.date(Clock.now())
  }
}

pub fn day_text(day: time.Date) -> Text { fiji_time.day_text(day, @today) }

pub fn moment_text(moment: Moment) -> Text { fiji_time.moment_text(moment, @today) }
