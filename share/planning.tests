import ./boats { sailing }
import ./fiji_time { day_of, march, oclock }

fn noon(day: Int) -> Moment { fiji_time.moment_at(march(day), oclock(12)) }

fn flowers_by(day: Int) -> Need { Need { cargo: :flowers, needed_by: march(day) } }

// Plans with a fee of 850. Each sailing's id is its boat's name.
fn plan_among(sailings: [Sailing], need: Need, now: Moment) -> Delivery {
  plan(need, sailings.map(listed => (Text(listed.boat), listed)), 850, now)
}

test "the last sailing that's in time is chosen, even on the day itself" {
  sailings = [sailing("B", 12, 8), sailing("C", 13, 9), sailing("A", 5, 2)]
  expect plan_among(sailings, flowers_by(12), noon(1)) == :by_sailing("B")
  expect plan_among(sailings, flowers_by(11), noon(1)) == :by_sailing("A")
  expect plan_among(sailings, flowers_by(4), noon(1)) == :by_charter(850)
  expect plan_among([], flowers_by(12), noon(1)) == :by_charter(850)
}

test "orders close at the deadline itself" {
  sailings = [sailing("A", 12, 8)]
  expect plan_among(sailings, flowers_by(12), noon(8) - 1ms) == :by_sailing("A")
  expect plan_among(sailings, flowers_by(12), noon(8)) == :by_charter(850)
}

test "an earlier boat whose orders are still open saves a charter" {
  sailings = [sailing("Barge", 12, 3), sailing("Ferry", 10, 9)]
  expect plan_among(sailings, flowers_by(12), noon(2)) == :by_sailing("Barge")
  expect plan_among(sailings, flowers_by(12), noon(4)) == :by_sailing("Ferry")
}

test "of two boats on one day, the one that closes later is chosen" {
  (early, late) = (sailing("Early", 12, 6), sailing("Late", 12, 9))
  expect plan_among(each([early, late], [late, early]), flowers_by(12), noon(1))
    == :by_sailing("Late")
}

test "a boat is passed over if it doesn't carry the cargo, or comes too early" {
  sailings = [Sailing { ..sailing("Barge", 12, 8), carries: [:furniture] }, sailing("Ferry", 9, 7)]
  expect plan_among(sailings, Need { ..flowers_by(12), not_before: march(9) }, noon(1))
    == :by_sailing("Ferry")
  expect plan_among(sailings, Need { ..flowers_by(12), not_before: march(10) }, noon(1))
    == :by_charter(850)
}

test "a change waits for a sailing until the day that its fee is said to start" {
  need = Need { cargo: :flowers, needed_by: day_of(each("2027-04-01", "2028-03-01", "9999-12-31")) }
  midnight = fiji_time.moment_at(need.fee_starts_on(), oclock(0))
  expect plan_among([], need, midnight - 1ms) == :no_boat_yet
  expect plan_among([], need, midnight) == :by_charter(850)
}

test "both days move together, over a leap day too, unless one would leave the calendar" {
  need = Need { ..flowers_by(19), not_before: march(17) }
  expect need.moved_by(-3) == Need { ..flowers_by(16), not_before: march(14) }
  expect need.moved_by(348)
    == Need { ..need, needed_by: day_of("2028-03-01"), not_before: day_of("2028-02-28") }
  expect flowers_by(19).moved_by(7) == flowers_by(26)
  expect Need { ..need, needed_by: day_of("9999-12-31") }.moved_by(1) is none
  expect Need { ..need, not_before: day_of("0000-01-01") }.moved_by(-1) is none
}
