test "a price that moves only by its split is neither a loss nor a gain" (split: Split, unit: u16) {
  step = Int(unit) + 1
  fund = History([
    Quote { day: 0, close: step * split.received },
    Quote { day: 1, close: step * split.given, split },
  ])

  expect not fund.is_below(1, 0)
  expect not fund.is_below(0, 1)
}

test "the smallest loss on the day of a split is still a loss" {
  fund = History([
    Quote { day: 0, close: 9_000_000_000_000_000 },
    Quote { day: 1, close: 2_999_999_999_999_999, split: Split { received: 3, given: 1 } },
  ])

  expect fund.is_below(1, 0)
}

test "values stay exact through splits whose product outgrows any fixed width" {
  var quotes: List<Quote> = [Quote { day: 0, close: 500 }]
  for day in 1..=120 {
    split = if day <= 60 {
      Split { received: 103, given: 100 }
    } else {
      Split { received: 100, given: 103 }
    }

    quotes.push(Quote { day, close: 500, split })
  }

  fund = History(quotes)
  whole = fund.change(0, 120)
  expect whole.before == whole.after
  expect not fund.is_below(0, 120) and not fund.is_below(120, 0)
  expect fund.is_below(0, 119)
}
