test "a price that moves only by its split is neither a loss nor a gain" (split: Split, unit: u16) {
  step = Int(unit) + 1
  fund = History([
    Quote { day: 0, close: step * split.received },
    Quote { day: 1, close: step * split.given, split },
  ])

  expect not fund.is_below(1, 0)
  expect not fund.is_below(0, 1)
}

test "the smallest loss on the day of a split is still a loss" {
  fund = History([
    Quote { day: 0, close: 9_000_000_000_000_000 },
    Quote { day: 1, close: 2_999_999_999_999_999, split: Split { received: 3, given: 1 } },
  ])

  expect fund.is_below(1, 0)
}

test "values stay exact through splits whose product outgrows any fixed width" {
  var quotes: List<Quote> = [Quote { day: 0, close: 500 }]
  for day in 1..=120 {
    split = if day <= 60 {
      Split { received: 103, given: 100 }
    } else {
      Split { received: 100, given: 103 }
    }

    quotes.push(Quote { day, close: 500, split })
  }

  fund = History(quotes)
  whole = fund.change(0, 120)
  expect whole.before == whole.after
  expect not fund.is_below(0, 120) and not fund.is_below(120, 0)
  expect fund.is_below(0, 119)
}

test "a price that drops by just its dividend, per new share, is neither a loss nor a gain" (
  split: Split,
  unit: u16,
  part: u32,
) {
  step = Int(unit) + 1
  dividend = Int(part) % (step * split.given)
  fund = History([
    Quote { day: 0, close: step * split.received, dividend: 7 },
    Quote { day: 1, close: step * split.given - dividend, split, dividend },
  ])

  expect not fund.is_below(1, 0)
  expect not fund.is_below(0, 1)
}

test "a holding is exactly back after thousands of dividends, and one unit less isn't" {
  top = 9_000_000_000_000_000
  var quotes = List.filled_by(3000, day => Quote { day, close: top - 7 * day, dividend: 7 })
  shortfall = each(0, 1)
  quotes[2999].dividend -= shortfall
  fund = History(quotes)
  expect fund.is_below(2999, 0) == (shortfall == 1)
  expect not fund.is_below(0, 2999)
}

test "values that are too close for their bounds are still told apart" {
  // The dividend makes up for the fall, all but one part in about 2^106.
  top = 9_000_000_000_000_000
  fund = History([
    Quote { day: 0, close: top - 1 },
    Quote { day: 1, close: top - 1, dividend: 1 },
    Quote { day: 2, close: top - 2 },
  ])

  expect fund.bounds(2).is_below(fund.bounds(0)) is none
  expect fund.is_below(2, 0) and not fund.is_below(0, 2)
}
