fn split_of(received: ShareCount, given: ShareCount) -> Split { Split { received, given } }

const first = Quote { day: 10, close: 600 }
const second = Quote { day: 20, close: 100 }

// What the second of two quotes becomes.
fn carried(gaps: [Gap], quote: Quote = second) -> Quote {
  var quotes: List<Quote> = [first, quote]
  carry_forward(gaps, edit quotes)
  expect quotes[0] == first
  quotes[1]
}

test "splits multiply, and dividends add up" {
  gaps = [Gap { day: 11, split: split_of(3, 2) }, Gap { day: 12, dividend: 5 }]
  expect carried(gaps) == Quote { ..second, split: split_of(3, 2), dividend: 5 }
  expect carried(gaps, Quote { ..second, dividend: 2 }).dividend == 7
  expect carried(gaps[..1], Quote { ..second, split: split_of(4, 1) }).split == split_of(6, 1)
}

test "a dividend is spread over the shares of later splits, but not of its own row's" {
  gaps = [
    Gap { day: 11, split: split_of(5, 1), dividend: 60 },
    Gap { day: 12, split: split_of(3, 1), dividend: 8 },
  ]
  expect carried(gaps, Quote { ..second, split: split_of(2, 1), dividend: 1 })
    == Quote { ..second, split: split_of(30, 1), dividend: 10 + 4 + 1 }
}

test "the largest splits cancel" {
  (most, fewer) = (u32.max_value(), u32.max_value() - 1)
  gap = Gap { day: 11, split: split_of(most, fewer) }
  expect carried([gap], Quote { ..second, split: split_of(fewer, most) }) == second
}

test "a gap before the first price or after the last changes nothing" {
  gaps = [1, 2, 21, 22].map(day => Gap { day, split: split_of(u32.max_value(), 1), dividend: 1 })
  expect carried(gaps) == second
}

test "what can't be carried exactly is refused, and never rounded" {
  (gap, quote) = each(
    (Gap { day: 11, dividend: 10 }, Quote { ..second, split: split_of(3, 1) }),
    (Gap { day: 11, dividend: 9_000_000_000_000_000 }, Quote { ..second, dividend: 1 }),
    (Gap { day: 11, split: split_of(65_536, 1) }, Quote { ..second, split: split_of(65_536, 1) }),
    (Gap { day: 11, split: split_of(1, 65_536) }, Quote { ..second, split: split_of(1, 65_536) }),
  )

  expect carried([gap], quote) fails Inexact { .. }
}
