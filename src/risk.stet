// Measures how rough one fund's ride was over a period.
import time { Date }
import ./blocks { Blocks }
import ./declines { Decline }
import ./history { History }
import ./loss { Loss }
import ./moments
import ./summary { Stretch }

const days_per_year = 365.25

// A history that's ready to be measured over any number of periods.
pub type Fund { name: Text, blocks: Blocks, returns: List<F64> }

pub fn Fund.new(name: Str, take prices: History) -> Fund {
  Fund { name, returns: moments.returns_of(prices), blocks: Blocks(prices) }
}

// A decline, by its dates. `last` is the recovery, or the period's last date if there wasn't one.
pub data Episode { loss: Loss, peak: Date, trough: Date, last: Date, has_recovered: Bool }

pub fn Episode.days_from_peak(self) -> Int { @last.day_number() - @peak.day_number() }
pub fn Episode.days_from_trough(self) -> Int { @last.day_number() - @trough.day_number() }

// A fund that's still down needs at least one more day.
pub fn Episode.least_days_to_recover(self) -> Int { @days_from_peak() + Int(not @has_recovered) }

pub data Risk {
  name: Text,
  volatility: F64? = none,  // none if the period has only one return
  beta: F64? = none,        // the same, and also if the benchmark's return never varied
  worst: Episode?,          // none if the fund never fell
  next_worst: List<Episode>,
  longest: Episode?,  // the decline that was slowest to recover
}

pub fn Risk.worst_loss(self) -> Loss { @worst?.loss else Loss.zero() }

// The fund's returns overflow a float, which takes absurd splits.
pub data Unmeasurable { name: Text }

// The fund and the benchmark have to have the same dates.
pub fn Fund.measure(self, benchmark: Fund, period: Stretch, next_worst_count: Size = 0) -> Risk {
  worst = declines.worst(@blocks, period)
  every_decline = declines.all(@blocks, period)
  longest = every_decline.max_by(decline => @length(decline))
  others = every_decline.filter(decline => decline != worst)
  next_worst = declines.deepest(@blocks.fund, others, next_worst_count)
  var risk = Risk {
    name: @name,
    worst: worst.map(decline => @episode(decline)),
    next_worst: next_worst.map(decline => @episode(decline)),
    longest: longest.map(decline => @episode(decline)),
  }

  (first, last) = (period.start, period.end - 1)
  if last - first >= 2 {
    spread = moments.measure(@returns[first..last], benchmark.returns[first..last])
    years = F64(@blocks.fund.days[last] - @blocks.fund.days[first]) / days_per_year
    volatility = spread.volatility(F64(last - first) / years)
    if not volatility.is_finite() { fail Unmeasurable { name: @name } }
    risk.volatility = without_noise(volatility)
    risk.beta = spread.beta().map(without_noise)
  }

  risk
}

// Drops the digits that rounding errors reach, so that they can't decide a rank or break a limit.
fn without_noise(figure: F64) -> F64 { figure.round_to(9) }

// Of two declines that have lasted as many days, one that isn't over is the longer.
fn Fund.length(self, decline: Decline) -> (Int, Bool) {
  days = @blocks.fund.days
  (days[decline.last] - days[decline.fall.peak], not decline.has_recovered)
}

fn Fund.episode(self, decline: Decline) -> Episode {
  days = @blocks.fund.days
  Episode {
    loss: Loss(@blocks.fund, decline.fall),
    peak: Date.from_day_number(days[decline.fall.peak]),
    trough: Date.from_day_number(days[decline.fall.trough]),
    last: Date.from_day_number(days[decline.last]),
    has_recovered: decline.has_recovered,
  }
}
