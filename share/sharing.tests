import ./fiji_time { march }

test "a fee is divided in proportion to the costs, and an odd cent goes to the greatest loss" {
  expect divide_fee(850, [300, 80, 70]) == [566.67, 151.11, 132.22]
  expect divide_fee(850, [70, 80, 300]) == [132.22, 151.11, 566.67]
  expect divide_fee(850, [0, 80]) == [0, 850]
}

test "changes that all cost nothing pay equally, and the earliest has the odd cent" {
  expect divide_fee(850, [0, 0, 0]) == [283.34, 283.33, 283.33]
}

test "the largest fee and costs still add up" {
  expect divide_fee(999_999.99, List.filled(10_000, Price(1_000_000))).sum() == 999_999.99
}

fn between(first: Int?, last: Int) -> Need {
  Need { cargo: :food, needed_by: march(last), not_before: first.map(march) }
}

test "the latest day is the earliest that's needed, unless that has passed or is too soon" {
  expect latest_day([between(none, 19), between(17, 18)], march(18)) == march(18)
  expect latest_day([between(none, 19), between(17, 18)], march(19)) is none
  expect latest_day([between(none, 16), between(17, 18)], march(1)) is none
  expect latest_day([], march(1)) is none
}
