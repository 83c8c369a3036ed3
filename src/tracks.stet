// Works out the volatility and beta that the club's limits judge. Rule 7: nothing here is given
// another fund's prices, or the dates that the funds share, so those can't change a verdict.
import time { DayNumber }
import ./calendar { Input, Period }
import ./dates { is_rising }
import ./figures { Figures, Returns }
import ./history { History }
import ./moments
import ./summary { Stretch }

type Values = floats(List<F64>) | integers(History)

// A holding's values on all of its file's own dates, and its returns between them.
pub type Track { days: [DayNumber], values: Values, returns: Returns }
  claim is_rising(@days)

pub fn Track.new(input: Input, days: [DayNumber]) -> Track {
  from days
  proved require days == input.prices.dates.all

  if take input.prices.values(0) is some(values) {
    returns = Returns { name: input.name, changes: moments.returns_in_floats(values) }
    return Track { days, returns, values: :floats(values) }
  }

  fund = input.prices.history(days)
  returns = Returns { name: input.name, changes: moments.returns_of(fund) }
  Track { days, returns, values: :integers(fund) }
}

// The returns between just these rows.
fn Track.returns_on(self, kept: [Stretch]) -> Returns {
  var changes = List<F64>()
  changes.reserve_exact(kept.sum(rows => rows.size()))
  for at, rows in kept {
    if at > 0 {
      changes.push(@return_between(kept[at - 1].end - 1, rows.start))
    }

    changes.extend(@returns.changes[rows.start..rows.end - 1])
  }

  Returns { name: @returns.name, changes }
}

fn Track.return_between(self, from: Size, to: Size) -> F64 {
  match @values {
    :floats(values) => moments.change(values[from], values[to])
    :integers(fund) => moments.return_between(fund, from, to)
  }
}

// A fund's returns and the benchmark's, between the dates that both have.
type Pair { days: List<DayNumber>, fund: Returns, benchmark: Returns }
  claim is_rising(@days)

fn Pair.new(fund: Track, benchmark: Track) -> Pair {
  runs = dates.matching_runs(fund.days, benchmark.days)
  var days = List<DayNumber>(), ours = List<Stretch>(), theirs = List<Stretch>()
  for at, run in runs {
    invariant is_rising(days) and every day in days {
      every next in at..runs.size {
        every row in runs[next].ours..fund.days.size { day < fund.days[row] }
      }
    }

    days.extend(fund.days[run.ours..run.ours + run.size])
    ours.push(Stretch { start: run.ours, end: run.ours + run.size })
    theirs.push(Stretch { start: run.theirs, end: run.theirs + run.size })
  }

  Pair { days, fund: fund.returns_on(ours), benchmark: benchmark.returns_on(theirs) }
}

// Gives a volatility only if it's wanted, and a beta only against a benchmark.
pub fn Track.figures(
  self,
  periods: [Period],
  wants_volatility: Bool,
  benchmark: Track?,
) -> List<Figures> {
  pair = benchmark.map(market => Pair(self, market))
  List.filled_by(periods.size, at => Figures {
    volatility: if wants_volatility { @volatility(periods, at) } else { none },
    beta: if pair is some(both) { both.beta(periods, at) } else { none },
  })
}

fn Track.volatility(self, periods: [Period], period: Size) -> F64? {
  @returns.volatility(@days, try periods[period].rows(@days), period)
}

fn Pair.beta(self, periods: [Period], period: Size) -> F64? {
  rows = try periods[period].rows(@days)

  // Beta divides by the benchmark's variance, so it means nothing if that overflows. This fails
  // then. The benchmark's own entry wouldn't, since it's measured on the shared dates alone.
  _ = @benchmark.volatility(@days, rows, period)
  @fund.figures(@benchmark.changes, @days, rows, period).beta
}
