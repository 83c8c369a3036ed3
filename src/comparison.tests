import ./episodes { Episode }
import ./history { Quote, Split }
import ./plain
import ./screens

fn ranking(measure: Measure) -> Text {
  files = [
    ("market", [100, 110, 99, 99]),
    ("inverse", [100, 70, 91, 91]),
    ("tracker", [100, 110, 99, 99]),
    ("twin", [300, 330, 297, 297]),
    ("rocket", [100, 100, 100, 900]),
  ]

  screen = screens.of(files.map(file => plain.quotes_of(file.1)))
  compare(screen, [Period {}], Request { ranked_by: measure })
    .standings(0)
    .map(row => "{row.rank} {files[row.fund].0}")
    .join(", ")
}

test "each measure has its own order, and ties share a rank" {
  expect ranking(each(:decline, :beta)) == "1 rocket, 2 tracker, 2 twin, 4 inverse"
  expect ranking(:volatility) == "1 tracker, 1 twin, 3 inverse, 4 rocket"
}

fn ranked_figures(files: [List<Quote>]) -> List<(Standing, F64?, F64?, List<Episode>)> {
  compared = compare(screens.of(files), [Period {}], Request {})
  compared.standings(0).map(row => {
    risk = compared.entries[row.fund].risks.in_period(0)
    (row, risk.volatility, risk.beta, risk.declines.list())
  })
}

type Hole { file: Int where 0 <= it < 3, day: Int where 2 <= it < 80 }

test "a price on a date that another file lacks changes no rank or figure" (
  samples: [plain.Sample; 3],
  holes: List<Hole>,
) {
  var usual = List<List<Quote>>(), crashed = List<List<Quote>>()
  for file, sample in samples {
    var quotes = sample.quotes(80)
      .filter(quote => not holes.any(hole => hole.file == file and hole.day == quote.day))
    usual.push(quotes)
    for edit quote in quotes {
      // A dividend buys shares at its own row's close, so that close does count.
      if quote.dividend == 0 and holes.any(hole => hole.day == quote.day) { quote.close = 1 }
    }

    crashed.push(quotes)
  }

  expect ranked_figures(usual) == ranked_figures(crashed)
}

test "it takes two shared dates to compare anything" {
  market = plain.quotes_of([1, 2, 3])
  late = copy plain.quotes_of([1, 2, 3, 4, 5])[each(2, 3)..]
  expect compare(screens.of([market, late]), [Period {}], Request {}) fails TooFewDates { .. }

  period = Period { first: Date.from_day_number(each(2, 3)) }
  expect compare(screens.of([market, market]), [period], Request {}) fails TooFewDates { .. }
}

test "a return that overflows is refused, unless an earlier period has too few dates" {
  var wild = plain.quotes_of(List.filled(50, 1))
  for edit quote in wild { quote.split = Split { received: 4_000_000_000, given: 1 } }
  screen = screens.of([[0, 1, each(20, 49)].map(day => Quote { day, close: 1 }), wild])
  empty = Period { first: Date.from_day_number(99) }
  expect compare(screen, [Period {}, empty], Request {}) fails Unmeasurable { name: "1" }
  expect compare(screen, [empty, Period {}], Request {}) fails TooFewDates { .. }
}

test "a total return that overflows is refused, but only if it's asked for" {
  var steady = plain.quotes_of(List.filled(50, 1))
  for edit quote in steady { quote.split = Split { received: 4_000_000_000, given: 1 } }
  screen = screens.of([plain.quotes_of(List.filled(50, 1)), steady])
  expect compare(screen, [Period {}], Request {}).entries[1].earnings is none
  expect compare(screen, [Period {}], Request { basis: :total_return }) fails Unmeasurable {
    name: "1",
  }
}

test "a return that overflows on the beta limit's dates is refused, and its own file is named" {
  flat = plain.quotes_of(List.filled(53, 1))
  var wild = copy flat
  for edit quote in wild[..50] { quote.split = Split { received: 4_000_000_000, given: 1 } }
  sparse = flat.filter(quote => not 0 < quote.day < 49)
  (name, market, fund) = each(("0", wild, sparse), ("1", sparse, wild))

  // The late file keeps that return out of the tables.
  screen = screens.of([market, fund, flat[50..].list()])
  expect compare(screen, [Period {}], Request { club_limits: Limits { volatility: 9 } }).spans.size
    == 1
  expect compare(screen, [Period {}], Request {
    club_limits: Limits { beta: 9 },
  }) fails Unmeasurable { name: "{name}" }
}

test "the largest return that one row can declare doesn't overflow the volatility limit's figure" {
  most = 9_000_000_000_000_000
  var wild = plain.quotes_of([1, most, 1, 1, 1])
  wild[1].split = Split { received: u32.max_value(), given: 1 }
  wild[1].dividend = most
  expect screens.risks_of(wild, wild[2..], Limits { volatility: 9 }).in_period(0).own.volatility
      is some(figure)
    and figure > 1e25
}
