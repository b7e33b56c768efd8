fn by_parts(parts: [Parts]) -> Payers {
  List.filled_by(parts.size, i => Payer { id: "{i}", parts: parts[i] })
}

test "the odd cent goes to whoever is listed first" {
  expect split(100, 0, by_parts([1, 1, 1])).map(share => share.total()) == [33.34, 33.33, 33.33]
  expect split(0.01, 0, by_parts([1, 1])).map(share => share.total()) == [0.01, 0]
}

test "a charter fee is split by the same parts as the cost" {
  expect split(100, 850, by_parts([1, 2]))
    == [Share { goods: 33.33, charter: 283.33 }, Share { goods: 66.67, charter: 566.67 }]
}

test "the largest split adds up" {
  shares = split(1_000_000, 999_999.99, by_parts(List.filled(100, 1_000_000)))
  expect shares.sum(share => share.total()) == 1_999_999.99
}

test "an approval covers a cheaper share, but not one with a new charter fee" {
  approved = Share { goods: 500, charter: 0 }
  expect approved.covers(Share { goods: 499.99, charter: 0 })
  expect not approved.covers(Share { goods: 500.01, charter: 0 })
  expect not approved.covers(Share { goods: 200, charter: 100 })
}

test "nobody can be listed twice, and so be charged twice on one approval" {
  twice: List<Payer> = [Payer { id: "mere" }, Payer { id: "raj" }, Payer { id: "mere" }]
  expect Payers.of(twice) is none
}
