// Measures how rough one fund's ride was over a period.
import time { DayNumber }
import ./blocks { Blocks }
import ./calendar { Alignment }
import ./episodes { Episode, Episodes }
import ./loss { Loss }
import ./moments
import ./prices { Prices }
import ./search { Wanted }
import ./series { Series }
import ./summary { Stretch }

const days_per_year = 365.25

// Both kinds give the same answers. Floats are far quicker, but some splits outgrow them.
type Values = floats(Series) | integers(Blocks)

// A history that's ready to be measured over each of the periods.
pub type Fund {
  shared_days: [DayNumber],
  common: Values,                   // on the dates that all the funds share
  pub readonly returns: List<F64>,  // between those dates

  // For each period, the declines on all of its own dates that may break a limit. It's empty if
  // there's no such limit, or the fund has no other dates.
  own_declines: List<Episodes>,
}

// `breach` asks for the declines that would break a limit, if there's one on them.
pub fn Fund.new(prices: Prices, own: Alignment, shared_days: [DayNumber], breach: Wanted?) -> Fund {
  own_breach = if own.days.size > shared_days.size { breach } else { none }
  var own_declines = List<Episodes>()
  var values = prices.values(series.padding) else {
    history = prices.history(own.days)
    on_shared = history.on_days(shared_days)
    if own_breach is some(wanted) {
      whole = Blocks(history)
      own_declines = own.spans.map(span => Episodes(whole, span.rows, wanted.count))
    }

    returns = moments.returns_of(on_shared)
    return Fund { shared_days, common: :integers(Blocks(on_shared)), returns, own_declines }
  }

  if own_breach is some(wanted) {
    whole = series.outline(values)
    own_declines = own.spans.map(span => search.episodes(whole, own.days, span.rows, wanted))
    values = whole.into_values()
  }

  for run in own.runs {
    if run.ours > run.theirs { values.copy_items(run.ours, run.theirs, run.size) }
  }

  values.truncate(shared_days.size)
  (common, returns) = series.with_returns(values)
  Fund { shared_days, common: :floats(common), returns, own_declines }
}

// This may return more than is wanted.
fn Values.episodes(self, days: [DayNumber], period: Stretch, wanted: Wanted) -> Episodes {
  match self {
    :floats(fund) => search.episodes(fund, days, period, wanted)
    :integers(fund) => Episodes(fund, period, wanted.count)
  }
}

pub data Risk {
  volatility: F64? = none,  // none if the period has only one return
  beta: F64? = none,        // the same, and also if the benchmark's return never varied
  declines: List<Episode>,  // the worst first

  // These go by every price that the fund has between the period's first and last shared dates, so
  // that a hole in another file can't hide a crash from the limits. Either may be left out if
  // it's within its limit.
  own_worst: Episode?,
  own_longest: Episode?,
}

pub fn Risk.worst_loss(self) -> Loss { @declines.first()?.loss else :floats(loss.no_move) }

// `market` is the benchmark's returns. The period is number `at`, and is some rows of the shared
// dates. Returns none if the fund's returns overflow a float, which takes absurd splits.
pub fn Fund.measure(
  self,
  market: [F64],
  at: Size,
  period: Stretch,
  decline_count: Size,
  max_recovery: Size?,
) -> Risk? {
  own = @own_declines.get(at)
  wanted = Wanted {
    count: decline_count,
    floor: loss.no_move,
    patience: if own is none { max_recovery } else { none },
  }

  Episodes { deepest, longest } = @common.episodes(@shared_days, period, wanted)
  var risk = Risk { own_worst: deepest.first(), own_longest: longest, declines: deepest }
  if own is some(found) {
    (risk.own_worst, risk.own_longest) = (found.deepest.first(), found.longest)
  }

  (first, last) = (period.start, period.end - 1)
  if last - first >= 2 {
    spread = moments.measure(@returns[first..last], market[first..last])
    years = F64(@shared_days[last] - @shared_days[first]) / days_per_year
    volatility = spread.volatility(F64(last - first) / years)
    if not volatility.is_finite() { return none }
    risk.volatility = without_noise(volatility)
    risk.beta = spread.beta().map(without_noise)
  }

  risk
}

// Drops the digits that rounding errors reach, so that they don't decide a rank or break a limit.
fn without_noise(figure: F64) -> F64 { figure.round_to(9) }
