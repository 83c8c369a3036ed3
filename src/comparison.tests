import ./episodes { Episode }
import ./history { Quote, Split }
import ./plain
import ./screens

fn ranking(measure: Measure) -> Text {
  files = [
    ("market", [100, 110, 99, 99]),
    ("inverse", [100, 70, 91, 91]),
    ("tracker", [100, 110, 99, 99]),
    ("twin", [300, 330, 297, 297]),
    ("rocket", [100, 100, 100, 900]),
  ]

  screen = screens.of(files.map(file => plain.quotes_of(file.1)))
  compare(screen, [Period {}], Request { ranked_by: measure })
    .standings(0)
    .map(row => "{row.rank} {files[row.fund].0}")
    .join(", ")
}

test "each measure has its own order, and ties share a rank" {
  expect ranking(each(:decline, :beta)) == "1 rocket, 2 tracker, 2 twin, 4 inverse"
  expect ranking(:volatility) == "1 tracker, 1 twin, 3 inverse, 4 rocket"
}

fn ranked_figures(files: [List<Quote>]) -> List<(Standing, Figures, List<Episode>)> {
  compared = compare(screens.of(files), [Period {}], Request {})
  compared.standings(0).map(row => {
    risk = compared.entries[row.fund].risks.in_period(0)
    (row, risk.figures, risk.declines)
  })
}

type Hole { file: Int where 0 <= it < 3, day: Int where 2 <= it < 80 }

test "a price on a date that another file lacks changes no rank or figure" (
  samples: [plain.Sample; 3],
  holes: List<Hole>,
) {
  var usual = List<List<Quote>>(), crashed = List<List<Quote>>()
  for file, sample in samples {
    var quotes = sample.quotes(80)
      .filter(quote => not holes.any(hole => hole.file == file and hole.day == quote.day))
    usual.push(quotes)
    for edit quote in quotes {
      // A dividend buys shares at its own row's close, so that close does count.
      if quote.dividend == 0 and holes.any(hole => hole.day == quote.day) { quote.close = 1 }
    }

    crashed.push(quotes)
  }

  expect ranked_figures(usual) == ranked_figures(crashed)
}

test "it takes two shared dates to compare anything" {
  market = plain.quotes_of([1, 2, 3])
  late = copy plain.quotes_of([1, 2, 3, 4, 5])[each(2, 3)..]
  expect compare(screens.of([market, late]), [Period {}], Request {}) fails TooFewDates { .. }

  period = Period { first: Date.from_day_number(each(2, 3)) }
  expect compare(screens.of([market, market]), [period], Request {}) fails TooFewDates { .. }
}

test "a return that overflows is refused, unless an earlier period has too few dates" {
  var wild = plain.quotes_of(List.filled(50, 1))
  for edit quote in wild { quote.split = Split { received: 4_000_000_000, given: 1 } }
  screen = screens.of([[0, 1, each(20, 49)].map(day => Quote { day, close: 1 }), wild])
  empty = Period { first: Date.from_day_number(99) }
  expect compare(screen, [Period {}, empty], Request {}) fails Overflow { period: 0, name: "1" }
  expect compare(screen, [empty, Period {}], Request {}) fails TooFewDates { .. }
}

test "a total return that overflows is refused, but only if it's asked for" {
  var steady = plain.quotes_of(List.filled(50, 1))
  for edit quote in steady { quote.split = Split { received: 4_000_000_000, given: 1 } }
  screen = screens.of([plain.quotes_of(List.filled(50, 1)), steady])
  expect compare(screen, [Period {}], Request {}).entries[1].earnings is none
  expect compare(screen, [Period {}], Request { basis: :total_return }) fails Overflow {
    period: 0,
    name: "1",
  }
}

test "a return that overflows on the beta limit's dates is refused, and its own file is named" {
  flat = plain.quotes_of(List.filled(53, 1))
  var wild = copy flat
  for edit quote in wild[..50] { quote.split = Split { received: 4_000_000_000, given: 1 } }
  sparse = flat.filter(quote => not 0 < quote.day < 49)
  (name, market, fund) = each(("0", wild, sparse), ("1", sparse, wild))

  // The late file keeps that return out of the tables.
  screen = screens.of([market, fund, flat[50..].list()])
  expect compare(screen, [Period {}], Request { club_limits: Limits { volatility: 9 } }).spans.size
    == 1
  expect compare(screen, [Period {}], Request { club_limits: Limits { beta: 9 } }) fails Overflow {
    period: 0,
    name: "{name}",
  }
}

test "the largest return that one row can declare doesn't overflow the volatility limit's figure" {
  most = 9_000_000_000_000_000
  var wild = plain.quotes_of([1, most, 1, 1, 1])
  wild[1].split = Split { received: u32.max_value(), given: 1 }
  wild[1].dividend = most
  expect screens.risks_of(wild, wild[2..], Limits { volatility: 9 })
        .evidence_in(0).figures.volatility
      is some(figure)
    and figure > 1e25
}

// It has a hundred dates. Its value outgrows a float over the forty after `start`.
fn exploding_after(start: Size) -> List<Quote> {
  var quotes = plain.quotes_of(List.filled(100, 1))
  for edit quote in quotes[start + 1..=start + 40] {
    quote.split = Split { received: 4_000_000_000, given: 1 }
  }

  quotes
}

fn flat_on(days: [Int]) -> List<Quote> { days.map(day => Quote { day, close: 1 }) }

const first_half = Period { last: Date.from_day_number(49) }
const second_half = Period { first: Date.from_day_number(50) }

test "of several overflows, the first period's is refused, and then the first file's" {
  sparse = flat_on([0, 48, 49, 50, 98, 99])
  screen = screens.of([sparse, exploding_after(50), exploding_after(0), exploding_after(0)])
  request = Request { basis: each(Basis.all), club_limits: each(Limits {}, Limits { beta: 9 }) }
  expect compare(screen, [first_half, second_half], request) fails Overflow { period: 0, name: "2" }
  expect compare(screen, [second_half, first_half], request) fails Overflow { period: 0, name: "1" }

  with_benchmark = screens.of([exploding_after(50), exploding_after(0), sparse])
  expect compare(with_benchmark, [Period {}], request) fails Overflow { period: 0, name: "0" }
}

test "the benchmark's overflow on a fund's beta dates comes before that fund's own, in one period" {
  // The last file's dates decide whether it's the fund's volatility or its Return that overflows.
  (basis, late) =
    each((Basis.price, flat_on([50, 98, 99])), (Basis.total_return, flat_on([50, 99])))
  fund = exploding_after(50).filter(quote => not 0 < quote.day < 48)
  screen = screens.of([exploding_after(0), fund, late])
  request = Request { basis, club_limits: Limits { beta: 9 } }
  expect compare(screen, [Period {}, second_half], request) fails Overflow { period: 0, name: "0" }
  expect compare(screen, [second_half, Period {}], request) fails Overflow { period: 0, name: "1" }
}
