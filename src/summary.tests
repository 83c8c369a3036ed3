import ./plain

fn worst(closes: [Int]) -> Fall? {
  scan(History(plain.quotes_of(closes)), Stretch { start: 0, end: closes.size }).fall
}

test "a history that never drops has no fall" {
  expect worst([5]) is none
  expect worst([1, 2, 2, 3]) is none
}

test "a low that comes before the high isn't its trough" {
  expect worst([1, 10, 8]) == Fall { peak: 1, trough: 2 }
}

test "depth is a proportion, not an amount" {
  expect worst([10, 4, 100, 50]) == Fall { peak: 0, trough: 1 }
}

test "a tie goes to the first trough, and the last peak before it" {
  expect worst([10, 10, 7, 10, 5, 5, 30, 15]) == Fall { peak: 3, trough: 4 }
}

test "falls that are equally deep tie across splits too" {
  var quotes = plain.quotes_of([10, 15, 40, 60])
  for row in [1, 3] { quotes[row].split = history.Split { received: 1, given: 3 } }
  fund = History(quotes)
  (first, second) = (Fall { peak: 0, trough: 1 }, Fall { peak: 2, trough: 3 })
  expect not first.is_deeper(second, fund) and not second.is_deeper(first, fund)
}

test "wherever a history is cut, joining its parts matches the plain scan" (sample: plain.Sample) {
  quotes = sample.quotes(12)
  fund = History(quotes)
  expected = plain.worst_decline(plain.values(quotes), 0, 12)
  for cut in 1..12 {
    left = scan(fund, Stretch { start: 0, end: cut })
    joined = join(fund, left, scan(fund, Stretch { start: cut, end: 12 }))
    expect joined.fall.map(fall => (fall.peak, fall.trough)) == expected
  }
}
