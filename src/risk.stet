// Measures how rough one fund's ride was over a period.
import time { DayNumber }
import ./blocks { Blocks }
import ./calendar { Period }
import ./episodes { Episode, Episodes }
import ./history { History }
import ./loss { Loss }
import ./moments
import ./summary { Stretch }

const days_per_year = 365.25

// A history that's ready to be measured over any number of periods.
pub type Fund {
  common: Blocks,                   // on the dates that all the funds share
  pub readonly returns: List<F64>,  // between those dates
  whole: Blocks?,                   // on all of its own dates, if it has others
}

pub fn Fund.new(prices: History, shared_days: [DayNumber]) -> Fund {
  common = Blocks(prices.on_days(shared_days))
  whole: Blocks? = if prices.size() > shared_days.size { Blocks(prices) } else { none }
  Fund { returns: moments.returns_of(common.fund), common, whole }
}

pub data Risk {
  volatility: F64? = none,  // none if the period has only one return
  beta: F64? = none,        // the same, and also if the benchmark's return never varied
  declines: List<Episode>,  // the worst first

  // These go by every price that the fund has between the period's first and last shared dates, so
  // that a hole in another file can't hide a crash from the limits.
  own_worst: Episode?,
  own_longest: Episode?,
}

pub fn Risk.worst_loss(self) -> Loss { @declines.first()?.loss else :floats(loss.no_move) }

// `market` is the benchmark's returns, and `period` is some rows of the shared dates. Returns none
// if the fund's returns overflow a float, which takes absurd splits.
pub fn Fund.measure(self, market: [F64], period: Stretch, decline_count: Size = 1) -> Risk? {
  declines = Episodes(@common, period, decline_count)
  own = @declines_in_whole(period) else declines
  var risk = Risk {
    own_worst: own.deepest.first(),
    own_longest: own.longest,
    declines: declines.deepest,
  }

  (first, last) = (period.start, period.end - 1)
  if last - first >= 2 {
    spread = moments.measure(@returns[first..last], market[first..last])
    years = F64(@common.fund.days[last] - @common.fund.days[first]) / days_per_year
    volatility = spread.volatility(F64(last - first) / years)
    if not volatility.is_finite() { return none }
    risk.volatility = without_noise(volatility)
    risk.beta = spread.beta().map(without_noise)
  }

  risk
}

fn Fund.declines_in_whole(self, period: Stretch) -> Episodes? {
  whole = try @whole
  span = Period { first: @common.fund.date(period.start), last: @common.fund.date(period.end - 1) }
  Episodes(whole, span.rows(whole.fund.days) else panic("every fund has the shared dates"), 1)
}

// Drops the digits that rounding errors reach, so that they don't decide a rank or break a limit.
fn without_noise(figure: F64) -> F64 { figure.round_to(9) }
