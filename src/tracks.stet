// Works out the volatility and beta that the club's limits judge. Rule 7: nothing here is given
// another fund's prices, or the dates that the funds share, so those can't change a verdict.
import time { DayNumber }
import ./calendar { Period }
import ./dates { is_rising }
import ./history { History }
import ./moments
import ./prices { Prices }
import ./risk { OwnFigures, volatility_and_beta }
import ./summary { Stretch }

type Values = floats(List<F64>) | integers(History)

// A holding's values on all of its file's own dates, and its returns between them.
pub type Track { days: [DayNumber], values: Values, returns: List<F64> }
  claim is_rising(@days)

pub fn Track.new(prices: Prices, days: [DayNumber]) -> Track {
  from days
  proved require days == prices.dates.all

  if take prices.values(0) is some(values) {
    return Track { days, returns: moments.returns_in_floats(values), values: :floats(values) }
  }

  fund = prices.history(days)
  Track { days, returns: moments.returns_of(fund), values: :integers(fund) }
}

// The returns between just these rows.
fn Track.returns_on(self, kept: [Stretch]) -> List<F64> {
  var returns = List<F64>()
  returns.reserve_exact(kept.sum(rows => rows.size()))
  for at, rows in kept {
    if at > 0 {
      returns.push(@return_between(kept[at - 1].end - 1, rows.start))
    }

    returns.extend(@returns[rows.start..rows.end - 1])
  }

  returns
}

fn Track.return_between(self, from: Size, to: Size) -> F64 {
  match @values {
    :floats(values) => moments.change(values[from], values[to])
    :integers(fund) => moments.return_between(fund, from, to)
  }
}

// A fund's returns and the benchmark's, between the dates that both have.
type Pair { days: List<DayNumber>, fund: List<F64>, benchmark: List<F64> }
  claim is_rising(@days)

fn Pair.new(fund: Track, benchmark: Track) -> Pair {
  runs = dates.matching_runs(fund.days, benchmark.days)
  var days = List<DayNumber>(), ours = List<Stretch>(), theirs = List<Stretch>()
  for at, run in runs {
    invariant is_rising(days) and every day in days {
      every next in at..runs.size {
        every row in runs[next].ours..fund.days.size { day < fund.days[row] }
      }
    }

    days.extend(fund.days[run.ours..run.ours + run.size])
    ours.push(Stretch { start: run.ours, end: run.ours + run.size })
    theirs.push(Stretch { start: run.theirs, end: run.theirs + run.size })
  }

  Pair { days, fund: fund.returns_on(ours), benchmark: benchmark.returns_on(theirs) }
}

// Between the dates that both have in this period, the fund's returns or the benchmark's overflow a
// float.
pub data Overflow { period: Size, is_in_benchmark: Bool }

// Gives a volatility only if it's wanted, and a beta only against a benchmark.
pub fn Track.figures(
  self,
  periods: [Period],
  wants_volatility: Bool,
  benchmark: Track?,
) -> List<OwnFigures> {
  pair = benchmark.map(market => Pair(self, market))
  List.filled_by(periods.size, at => OwnFigures {
    volatility: if wants_volatility { @volatility(periods[at]) } else { none },
    beta: if pair is some(both) { both.beta(periods, at) } else { none },
  })
}

fn Track.volatility(self, period: Period) -> F64? {
  (volatility, _) = volatility_and_beta(@days, @returns, @returns, try period.rows(@days))
    else panic("one row can't declare enough to overflow a float")
  volatility
}

fn Pair.beta(self, periods: [Period], period: Size) -> F64? {
  rows = try periods[period].rows(@days)
  if volatility_and_beta(@days, @benchmark, @benchmark, rows) is none {
    fail Overflow { period, is_in_benchmark: true }
  }

  (_, beta) = volatility_and_beta(@days, @fund, @benchmark, rows)
    else fail Overflow { period, is_in_benchmark: false }
  beta
}
