import ./episodes { Episode }
import ./history { History, Quote, Split }
import ./plain

fn input(name: Str, closes: [Int]) -> Input {
  Input { name, prices: History(plain.quotes_of(closes)) }
}

fn ranking(inputs: [Input], measure: Measure) -> Text {
  compare(inputs, [Period {}], Request { ranked_by: measure })
    .standings(0)
    .map(row => "{row.rank} {inputs[row.fund].name}")
    .join(", ")
}

test "each measure has its own order, and ties share a rank" {
  inputs = [
    input("market", [100, 110, 99, 99]),
    input("inverse", [100, 70, 91, 91]),
    input("tracker", [100, 110, 99, 99]),
    input("twin", [300, 330, 297, 297]),
    input("rocket", [100, 100, 100, 900]),
  ]

  expect ranking(inputs, each(:decline, :beta)) == "1 rocket, 2 tracker, 2 twin, 4 inverse"
  expect ranking(inputs, :volatility) == "1 tracker, 1 twin, 3 inverse, 4 rocket"
}

fn ranked_figures(inputs: [Input]) -> List<(Standing, F64?, F64?, List<Episode>)> {
  compared = compare(inputs, [Period {}], Request {})
  compared.standings(0).map(row => {
    risk = compared.entries[row.fund].outcomes[0].risk
    (row, risk.volatility, risk.beta, risk.declines)
  })
}

type Hole { file: Int where 0 <= it < 3, day: Int where 2 <= it < 80 }

test "a price on a date that another file lacks changes no rank or figure" (
  samples: [plain.Sample; 3],
  holes: List<Hole>,
) {
  var usual = List<Input>(), crashed = List<Input>()
  for file, sample in samples {
    var quotes = sample.quotes(80)
      .filter(quote => not holes.any(hole => hole.file == file and hole.day == quote.day))
    usual.push(Input { name: "{file}", prices: History(quotes) })
    for edit quote in quotes {
      if holes.any(hole => hole.day == quote.day) { quote.close = 1 }
    }

    crashed.push(Input { name: "{file}", prices: History(quotes) })
  }

  expect ranked_figures(usual) == ranked_figures(crashed)
}

test "it takes two shared dates to compare anything" {
  market = input("market", [1, 2, 3])
  late = Input { name: "late", prices: History(plain.quotes_of([1, 2, 3, 4, 5])[each(2, 3)..]) }
  expect compare([market, late], [Period {}], Request {}) fails TooFewDates { .. }

  period = Period { first: Date.from_day_number(each(2, 3)) }
  expect compare([market, market], [period], Request {}) fails TooFewDates { .. }
}

test "a return that overflows is refused, unless an earlier period has too few dates" {
  var quotes = plain.quotes_of(List.filled(50, 1))
  for edit quote in quotes { quote.split = Split { received: 4_000_000_000, given: 1 } }
  market = Input {
    name: "market",
    prices: History([0, 1, each(20, 49)].map(day => Quote { day, close: 1 })),
  }

  inputs = [market, Input { name: "wild", prices: History(quotes) }]
  empty = Period { first: Date.from_day_number(99) }
  expect compare(inputs, [Period {}, empty], Request {}) fails Unmeasurable { name: "wild" }
  expect compare(inputs, [empty, Period {}], Request {}) fails TooFewDates { .. }
}
