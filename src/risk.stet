// Measures how rough one fund's ride was over a period.
import time { DayNumber }
import ./blocks { Blocks }
import ./calendar { Alignment }
import ./episodes { Episode, Episodes }
import ./loss { Loss }
import ./moments
import ./prices { Prices }
import ./search { Wanted }
import ./series { Series }
import ./summary { Stretch }

const days_per_year = 365.25

// Both kinds give the same answers. Floats are far quicker, but some splits outgrow them.
type Values = floats(Series) | integers(Blocks)

// A history that's ready to be measured over any number of periods.
pub type Fund {
  shared_days: [DayNumber],
  own_days: [DayNumber],
  common: Values,                   // on the dates that all the funds share
  pub readonly returns: List<F64>,  // between those dates
  whole: Values?,                   // on all of its own dates, if it has others that matter
}

// `has_limits` is whether there's a limit on declines or on recoveries.
pub fn Fund.new(
  prices: Prices,
  own: Alignment,
  shared_days: [DayNumber],
  has_limits: Bool,
) -> Fund {
  needs_whole = has_limits and own.days.size > shared_days.size
  var values = prices.values(series.group_size) else {
    history = prices.history(own.days)
    on_shared = history.on_days(shared_days)
    return Fund {
      shared_days,
      own_days: own.days,
      returns: moments.returns_of(on_shared),
      common: :integers(Blocks(on_shared)),
      whole: if needs_whole { Values.integers(Blocks(history)) } else { none },
    }
  }

  var whole: Values? = none
  if own.days.size > shared_days.size {
    var on_shared = List<F64>()
    on_shared.reserve_exact(shared_days.size + series.group_size)
    for run in own.runs { on_shared.extend(values[run.ours..run.ours + run.size]) }
    all = replace(edit values, on_shared)
    if needs_whole { whole = Values.floats(Series(all)) }
  }

  Fund {
    shared_days,
    own_days: own.days,
    returns: moments.changes_of(values),
    common: :floats(Series(values)),
    whole,
  }
}

// This may return more than is wanted.
fn Values.episodes(self, days: [DayNumber], period: Stretch, wanted: Wanted) -> Episodes {
  match self {
    :floats(fund) => search.episodes(fund, days, period, wanted)
    :integers(fund) => Episodes(fund, period, wanted.count)
  }
}

pub data Risk {
  volatility: F64? = none,  // none if the period has only one return
  beta: F64? = none,        // the same, and also if the benchmark's return never varied
  declines: List<Episode>,  // the worst first

  // These go by every price that the fund has between the period's first and last shared dates, so
  // that a hole in another file can't hide a crash from the limits. Either may be left out if
  // it's within its limit.
  own_worst: Episode?,
  own_longest: Episode?,
}

pub fn Risk.worst_loss(self) -> Loss { @declines.first()?.loss else :floats(loss.no_move) }

// `market` is the benchmark's returns. `period` is some rows of the shared dates, and `own_period`
// is the fund's own rows for them. `breach` asks for what would break a limit. Returns none if the
// fund's returns overflow a float, which takes absurd splits.
pub fn Fund.measure(
  self,
  market: [F64],
  period: Stretch,
  own_period: Stretch,
  decline_count: Size,
  breach: Wanted,
) -> Risk? {
  has_more_dates = @whole is not none and own_period.size() > period.size()
  wanted = Wanted {
    count: decline_count,
    floor: loss.no_move,
    patience: if has_more_dates { none } else { breach.patience },
  }

  Episodes { deepest, longest } = @common.episodes(@shared_days, period, wanted)
  var risk = Risk { own_worst: deepest.first(), own_longest: longest, declines: deepest }
  if has_more_dates and @whole is some(whole) {
    own = whole.episodes(@own_days, own_period, breach)
    (risk.own_worst, risk.own_longest) = (own.deepest.first(), own.longest)
  }

  (first, last) = (period.start, period.end - 1)
  if last - first >= 2 {
    spread = moments.measure(@returns[first..last], market[first..last])
    years = F64(@shared_days[last] - @shared_days[first]) / days_per_year
    volatility = spread.volatility(F64(last - first) / years)
    if not volatility.is_finite() { return none }
    risk.volatility = without_noise(volatility)
    risk.beta = spread.beta().map(without_noise)
  }

  risk
}

// Drops the digits that rounding errors reach, so that they don't decide a rank or break a limit.
fn without_noise(figure: F64) -> F64 { figure.round_to(9) }
