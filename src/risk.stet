// Measures how rough one fund's ride was over a period.
import time { DayNumber }
import ./blocks { Blocks }
import ./calendar { Alignment, Span }
import ./dates
import ./floats
import ./episodes { Episode, Episodes }
import ./loss { Loss }
import ./moments
import ./prices { Prices }
import ./search { Wanted }
import ./series { Series }
import ./summary { Stretch }

const days_per_year = 365.25

// Both kinds give the same answers. Floats are far quicker, but some splits outgrow them.
type Values = floats(Series) | integers(Blocks)

spec fn Values.are_on(self, days: [DayNumber]) -> Bool {
  match self {
    :floats(fund) => fund.size == days.size
    :integers(blocks) => blocks.fund.days == days
  }
}

// A history that's ready to be measured over each of the periods.
pub type Fund {
  pub readonly shared_days: [DayNumber],
  common: Values,                   // on the dates that all the funds share
  pub readonly returns: List<F64>,  // between those dates

  // For each period, the declines on all of its own dates that may break a limit. It's empty if
  // there's no such limit, or the fund has no other dates.
  own_declines: List<Episodes>,
}
  claim dates.is_rising(@shared_days) and @common.are_on(@shared_days)

// `breach` asks for the declines that would break a limit, if there's one on them.
pub fn Fund.new(prices: Prices, own: Alignment, breach: Wanted?) -> Fund {
  proved require own.days == prices.dates.all
  proved require if breach is some(wanted) { wanted.is_sound() }
  claim result.shared_days == own.shared_days

  shared_days = own.shared_days
  own_breach = if own.days.size > shared_days.size { breach } else { none }
  var own_declines = List<Episodes>()
  var values = prices.values(series.padding) else {
    history = prices.history(own.days)
    on_shared = history.on_days(shared_days)
    if own_breach is some(wanted) {
      whole = Blocks(history)
      own_declines = own.own_spans.map(span => Episodes(whole, span.rows, wanted.count))
    }

    returns = moments.returns_of(on_shared)
    return Fund { shared_days, common: :integers(Blocks(on_shared)), returns, own_declines }
  }

  if own_breach is some(wanted) {
    whole = series.outline(values)
    own_declines = own.own_spans.map(span => search.find(whole, own.days, span.rows, wanted))
    values = whole.into_values()
  }

  own.keep_shared(edit values)
  (common, returns) = series.with_returns(values)
  Fund { shared_days, common: :floats(common), returns, own_declines }
}

// This may return more than is wanted.
fn Values.episodes(self, days: [DayNumber], period: Stretch, wanted: Wanted) -> Episodes {
  proved require @are_on(days), dates.is_rising(days), period.end <= days.size, wanted.is_sound()

  match self {
    :floats(fund) => search.find(fund, days, period, wanted)
    :integers(fund) => Episodes(fund, period, wanted.count)
  }
}

pub data Risk {
  volatility: F64?,     // none if the period has only one return
  beta: F64?,           // the same, and also if the benchmark's return never varied
  declines: [Episode],  // the worst first

  // These go by every price that the fund has between the period's first and last shared dates, so
  // that a hole in another file can't hide a crash from the limits. Either may be left out if
  // it's within its limit.
  own_worst: read Episode?,
  own_longest: read Episode?,
}

pub fn Risk.worst_loss(self) -> Loss { @declines.first()?.loss else :floats(loss.no_move) }

// A fund's risk in each period. All the episodes share one list, which takes less memory.
pub type Risks { periods: List<Stored>, episodes: List<Episode> }

// A period's episodes begin at `first`, with its declines. The other places count from there.
type Stored {
  volatility: F64? = none,
  beta: F64? = none,
  first: Size,
  decline_count: u32,
  own_worst: u32? = none,
  has_own_longest: Bool = false,  // if so, it's the period's last
}

pub fn Risks.period_count(self) -> Size { @periods.size }

pub inline fn Risks.in_period(self, period: Size) -> Risk {
  stored = @periods[period]
  episodes = @episodes[stored.first..@periods.get(period + 1)?.first else @episodes.size]
  Risk {
    volatility: stored.volatility,
    beta: stored.beta,
    declines: episodes[..stored.decline_count],
    own_worst: if stored.own_worst is some(at) { episodes.get(at) } else { none },
    own_longest: if stored.has_own_longest { episodes.last() } else { none },
  }
}

// `market` is the benchmark's returns. The result stops short at a period in which the fund's
// returns overflow a float, which takes absurd splits.
pub fn Fund.measure(
  self,
  market: [F64],
  spans: [Span],
  decline_count: Size,
  max_recovery: Size?,
) -> Risks {
  proved require every span in spans { span.is_of(@shared_days) }

  proof floats.converts_exactly(1)
  patience = if @own_declines.is_empty() { max_recovery } else { none }
  wanted = Wanted { count: decline_count, floor: loss.no_move, patience }
  var periods = List<Stored>(), episodes = List<Episode>()
  periods.reserve_exact(spans.size)
  for at, span in spans {
    (volatility, beta) = @volatility_and_beta(market, span.rows) else break
    Episodes { deepest, longest } = @common.episodes(@shared_days, span.rows, wanted)
    var stored = Stored { volatility, beta, first: episodes.size, decline_count: u32(deepest.size) }
    episodes.append(deepest)

    own = @own_declines.get(at)
    if own is none {
      stored.own_worst = if stored.decline_count > 0 { 0 } else { none }
    } else if own?.deepest.first() is some(worst) {
      stored.own_worst = stored.decline_count
      episodes.push(worst)
    }

    if (if own is some(found) { found.longest } else { longest }) is some(own_longest) {
      stored.has_own_longest = true
      episodes.push(own_longest)
    }

    periods.push(stored)
  }

  Risks { periods, episodes: copy episodes[..] }  // The copy has no spare room.
}

fn Fund.volatility_and_beta(self, market: [F64], period: Stretch) -> (F64?, F64?)? {
  (first, last) = (period.start, period.end - 1)
  if last - first < 2 { return (none, none) }
  spread = moments.measure(@returns[first..last], market[first..last])
  years = F64(@shared_days[last] - @shared_days[first]) / days_per_year
  volatility = spread.volatility(F64(last - first) / years)
  if not volatility.is_finite() { return none }
  (without_noise(volatility), spread.beta().map(without_noise))
}

// Drops the digits that rounding errors reach, so that they don't decide a rank or break a limit.
fn without_noise(figure: F64) -> F64 { figure.round_to(9) }
