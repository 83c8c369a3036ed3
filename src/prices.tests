import big
import sim
import tasks
import ./plain { Fraction }
import ./screens

fn prices_of(quotes: [Quote]) -> Prices { screens.of([quotes.list()]).inputs[0].prices }

test "the values are in proportion to the exact ones" (sample: plain.Sample) {
  quotes = sample.quotes(20)
  values = prices_of(quotes).values(0) else {
    expect (sample.shape is :near_limit and sample.has_splits)
      or quotes.any(quote => quote.dividend > 0)
    return
  }

  worth = plain.values(quotes)
  for row, value in values {
    ours = Fraction {
      top: big.Integer.from_int(value.to_int() else 0),
      bottom: big.Integer.from_int(values[0].to_int() else 0),
    }

    exact = worth[row].over(worth[0])
    expect not ours.is_below(exact) and not exact.is_below(ours)
  }
}

test "floats are given up just when a value might not be exact" {
  split = Split { received: 2, given: 1 }
  expect prices_of([Quote { day: 0, close: 1 }, Quote { day: 1, close: 1 << 52, split }]).values(0)
    == [1.0, F64(1 << 53)]
  expect prices_of([Quote { day: 0, close: 1 }, Quote { day: 1, close: (1 << 52) + 1, split }])
      .values(0)
    is none
}

test "splits that cancel keep the shares few" {
  splits = List.filled_by(100, at => Split { received: u32(3 - at % 2), given: u32(2 + at % 2) })
  expect shares_by_era(splits, 3)?.last() == 2
}

test "rows that no reader should give stop the program" {
  var rows = Table(plain.quotes_of([5, 6, 7]))
  calendar = Calendar(rows.keys) else panic("they're real dates")
  split = Split { received: 2, given: 1 }
  match each(0..5) {
    0 => rows.closes[1] = 0
    1 => rows.closes[1] = floats.limit + 1
    2 => rows.events = [Event { row: 3, split }]
    3 => rows.events = [Event { row: 1, split }, Event { row: 1, split }]
    else => rows.events = [Event { row: 2, split }, Event { row: 1, split }]
  }

  sim.allow_panics(1)
  expect tasks.isolated(() => Prices(rows, calendar) is none) fails tasks.StopReport(_)
}
