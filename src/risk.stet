// Measures how rough one fund's ride was over a period.
import time { DayNumber }
import ./blocks { Blocks }
import ./calendar { Alignment, Input, Period, Span }
import ./dates
import ./floats
import ./episodes { Day, Episode, Episodes, Slump }
import ./figures { Figures, Returns }
import ./loss { Loss }
import ./moments
import ./rides { Ride, Rides }
import ./search { Wanted }
import ./series { Series }
import ./shares { Ratio }
import ./summary { Stretch }

// Both kinds give the same answers. Floats are far quicker, but dividends and some splits
// outgrow them.
type Values = floats(Series) | integers(Blocks)

spec fn Values.are_on(self, days: [DayNumber]) -> Bool {
  match self {
    :floats(fund) => fund.size == days.size
    :integers(blocks) => blocks.fund.days == days
  }
}

spec fn Values.worths(self) -> [Int] {
  match self {
    :floats(fund) => fund.worths()
    :integers(blocks) => blocks.fund.worths()
  }
}

// What a holding was worth on each of its file's own dates.
pub spec data Holding { worth: List<Int> }

pub spec fn Holding.on_shared(self, own: Alignment) -> [Int] {
  opaque

  claim result.size == own.shared_days.size
  claim every at, day in own.shared_days {
    result[at] == (@worth.get(dates.row_of(own.days, day)) else 0)
  }

  own.shared_days.map(day => @worth.get(dates.row_of(own.days, day)) else 0)
}

// Whether one ride has the span's shared days, each with its own value, and the other has all of
// the file's days in its period.
pub spec fn Holding.has(
  self,
  truth: Rides,
  days: [DayNumber],
  shared_days: [DayNumber],
  span: Span,
) -> Bool {
  opaque
  (shared, own) = (truth.shared, truth.own)
  shared.days == shared_days
    and shared.start == span.rows.start
    and shared.end == span.rows.end
    and own.days == days
    and own.worth == @worth
    and 0 <= own.start < own.end <= days.size
    and (every at, day in shared_days {
      shared.worth.get(at) == (@worth.get(dates.row_of(days, day)) else 0)
    })
    and is_all_of(own, span.period)
    and truth.benchmark_last == span.benchmark_last
}

// Rule 7: the limits see just the fund's prices in the period, whatever the other files have.
spec fn is_all_of(own: Ride, period: Period) -> Bool {
  every row, day in own.days { period.has(day) == (own.start <= row < own.end) }
}

pub spec fn Holding.rides(self, own: Alignment, period: Int) -> Rides {
  require 0 <= period < own.spans.size
  claim @has(result, own.days, own.shared_days, own.spans[period])

  Rides {
    shared: rides.over(own.shared_days, @on_shared(own), own.spans[period].rows),
    own: rides.over(own.days, @worth, own.own_spans[period].rows),
    benchmark_last: own.spans[period].benchmark_last,
  }
}

// A history that's ready to be measured over each of the periods.
pub type Fund {
  pub readonly own: read Alignment,
  pub readonly breach: Wanted?,   // asks for the declines that would break a limit, if any would
  common: Values,                 // on the dates that all the funds share
  pub readonly returns: Returns,  // between those dates

  // For each period, the declines on all of its own dates that may break a limit. It's empty if
  // there's no such limit, or the fund has no other dates.
  own_declines: List<Episodes>,
  pub readonly holding: ProofOnly<Holding>,
}
  claim @common.are_on(@own.shared_days) and @holding.worth.size == @own.days.size
  claim if @breach is some(wanted) { wanted.is_sound() }
  claim if floats.are_exact() { @common.worths() == @holding.on_shared(@own) }
  claim if @breach is some(wanted) and @own.days.size > @own.shared_days.size {
    are_found(@own_declines, @holding.worth, @own, wanted)
  } else {
    @own_declines.size == 0
  }

spec fn are_found(found: [Episodes], worth: [Int], own: Alignment, wanted: Wanted) -> Bool {
  found.size == own.spans.size and every at, span in own.own_spans {
    not floats.are_exact() or wanted.is_met_by(found[at], rides.over(own.days, worth, span.rows))
  }
}

pub fn Fund.new(input: Input, own: Alignment, breach: Wanted?) -> Fund {
  proved require own.days == input.prices.dates.all
  proved require if breach is some(wanted) { wanted.is_sound() }
  claim identical(result.own, own) and identical(result.breach, breach)
  claim if floats.are_exact() { input.prices.give(result.holding.worth) }

  var values = input.prices.values(series.padding) else return in_integers(input, own, breach)
  spec holding = Holding { worth: floats.wholes(values) }
  var own_declines = List<Episodes>()
  if breach is some(wanted) and own.days.size > own.shared_days.size {
    whole = series.outline(values)
    own_declines = own.own_spans.map(span => search.find(whole, own.days, span.rows, wanted))
    values = whole.into_values()
  }

  own.keep_shared(edit values)
  prove floats.wholes(values) == holding.on_shared(own)
  (common, changes) = series.with_returns(values)
  returns = Returns { name: input.name, changes }
  Fund { own, breach, common: :floats(common), returns, own_declines, holding: proof_only(holding) }
}

fn in_integers(input: Input, own: Alignment, breach: Wanted?) -> Fund {
  proved require own.days == input.prices.dates.all
  proved require if breach is some(wanted) { wanted.is_sound() }
  claim identical(result.own, own) and identical(result.breach, breach)
  claim input.prices.give(result.holding.worth)

  history = input.prices.history(own.days)
  spec holding = Holding { worth: history.worths() }
  on_shared = history.on_days(own.shared_days)
  prove on_shared.worths() == holding.on_shared(own)
  var own_declines = List<Episodes>()
  if breach is some(wanted) and own.days.size > own.shared_days.size {
    whole = Values.integers(Blocks(history))
    own_declines = own.own_spans.map(span => whole.episodes(own.days, span.rows, wanted))
  }

  returns = Returns { name: input.name, changes: moments.returns_of(on_shared) }
  Fund {
    own,
    breach,
    common: :integers(Blocks(on_shared)),
    returns,
    own_declines,
    holding: proof_only(holding),
  }
}

// How the holding's value changed from a period's first shared date to its last.
pub fn Fund.change(self, period: Size) -> Ratio {
  spec worth = @holding.on_shared(@own)
  require period < @own.spans.size
  claim if floats.are_exact() {
    rows = @own.spans[period].rows
    result.is_between(worth[rows.start], worth[rows.end - 1])
  }

  (first, last) = (@own.spans[period].rows.start, @own.spans[period].rows.end - 1)
  match @common {
    :floats(fund) => Ratio(floats.integer(fund.values[first]), floats.integer(fund.values[last]))
    :integers(blocks) => blocks.fund.change(first, last)
  }
}

// This may return more than is wanted.
fn Values.episodes(self, days: [DayNumber], period: Stretch, wanted: Wanted) -> Episodes {
  spec ride = rides.over(days, @worths(), period)
  proved require @are_on(days), dates.is_rising(days), period.end <= days.size, wanted.is_sound()
  claim if floats.are_exact() { wanted.is_met_by(result, ride) }

  proof less_can_be_wanted(ride, wanted)
  match self {
    :floats(fund) => search.find(fund, days, period, wanted)
    :integers(fund) => Episodes(fund, period, wanted.count)
  }
}

proof fn less_can_be_wanted(ride: Ride, wanted: Wanted) {
  spec floor = wanted.floor

  require wanted.is_sound()

  claim if floats.are_exact() and ride.keeps_at_least(1, 1) {
    ride.keeps_at_least(floats.whole(floor.before), floats.whole(floor.after))
  }
}

pub data Risk {
  figures: Figures,
  declines: [Episode],  // the worst first

  // The figures that the limits judge: volatility on all of the fund's own dates in the period, and
  // beta on those that the benchmark has too. Either may be left out if it has no limit.
  own: Figures,

  // These go by all of the fund's own prices in the period, so that no other file can hide a crash
  // from the limits. Either may be left out if it's within its limit.
  own_worst: read Episode?,
  own_longest: read Episode?,
  own_slump: Slump?,

  benchmark_last: Day,  // the day of its last price in the period
}

// Its declines are real ones on the shared dates, the worst first. If a limit needs them, it also
// has the worst and the longest on its own dates.
pub spec fn are_true_of(
  declines: [Episode],
  worst: Episode?,
  longest: Episode?,
  truth: Rides,
  breach: Wanted?,
) -> Bool {
  opaque
  if not episodes.begin_with_worst(declines, truth.shared, 1, 1) { return false }
  wanted = breach else return true
  episodes.is_worst(
    worst,
    truth.own,
    floats.whole(wanted.floor.before),
    floats.whole(wanted.floor.after),
  ) and not (wanted.patience is some(limit) and not episodes.is_longest(longest, truth.own, limit))
}

pub spec fn Risk.is_true_of(self, truth: Rides, breach: Wanted?) -> Bool {
  are_true_of(@declines, @own_worst, @own_longest, truth, breach)
    and ends_as(@own_slump, @benchmark_last, truth, breach)
}

// How the fund's prices end, if a limit needs that, and when the benchmark's do.
pub spec fn ends_as(slump: Slump?, benchmark_last: Day, truth: Rides, breach: Wanted?) -> Bool {
  benchmark_last == truth.benchmark_last and (breach is none or episodes.is_slump(slump, truth.own))
}

pub fn Risk.worst_loss(self) -> Loss { @declines.first()?.loss else :floats(loss.no_move) }

// A fund's risk in each period. All the episodes share one list, which takes less memory.
pub type Risks {
  periods: List<Stored>,
  episodes: List<Episode>,
  own: List<Figures>,  // for each period, if a limit needs them
  pub readonly truths: ProofOnly<List<Rides>>,
  pub readonly breach: ProofOnly<Wanted?>,
}
  claim @truths.size == @periods.size
  claim every at, stored in @periods { stored.is_true_of(@episodes, @truths[at], @breach) }

// A period's episodes begin at `first`, with its declines. The other places count from there.
type Stored {
  figures: Figures = Figures {},
  first: Size,
  decline_count: u32,
  own_worst: u32? = none,
  has_own_longest: Bool = false,  // if so, it's the period's last
  own_slump: Slump?,
  benchmark_last: Day,
}

inline fn Stored.longest_at(self) -> Int {
  @first + @decline_count + Int(@own_worst == @decline_count)
}

spec fn Stored.is_true_of(self, all: [Episode], truth: Rides, breach: Wanted?) -> Bool {
  longest_at = @first + @decline_count + Int(@own_worst == @decline_count)
  if longest_at + Int(@has_own_longest) > all.size or (@own_worst else 0) > @decline_count {
    return false
  }

  worst: Episode? = if @own_worst is some(at) { all[@first + at] } else { none }
  longest: Episode? = if @has_own_longest { all[longest_at] } else { none }
  not floats.are_exact()
    or (are_true_of(all[@first..@first + @decline_count], worst, longest, truth, breach)
      and ends_as(@own_slump, @benchmark_last, truth, breach))
}

proof fn later_episodes_change_nothing(
  stored: Stored,
  all: [Episode],
  more: [Episode],
  truth: Rides,
  breach: Wanted?,
) {
  require stored.is_true_of(all, truth, breach),
    all.size <= more.size,
    identical(more[..all.size], all)
  claim stored.is_true_of(more, truth, breach)
}

pub fn Risks.own_figures(self, period: Int) -> Figures { @own.get(period) else Figures {} }

// The period's volatility and beta on the shared dates.
pub spec fn Risks.figures(self, period: Int) -> Figures {
  if 0 <= period < @periods.size { @periods[period].figures } else { Figures {} }
}

// The depth of the period's worst decline on the shared dates, or no loss if the fund never fell.
pub spec fn Risks.worst_loss(self, period: Int) -> Loss {
  opaque

  require 0 <= period < @truths.size
  claim if floats.are_exact() {
    result.is_exact() and is_worst_loss(result, @truths[period].shared)
  }

  stored = @periods[period]
  floats.converts_exactly(1)
  if stored.decline_count > 0 { @episodes[stored.first].loss } else { :floats(loss.no_move) }
}

pub spec fn is_worst_loss(lost: Loss, ride: Ride) -> Bool {
  opaque
  (ride.keeps_at_least(1, 1) and lost.is_between(1, 1)) or any peak in ride.start..ride.end {
    any trough in ride.start..ride.end {
      ride.is_worst(peak, trough) and lost.is_between(ride.at(peak), ride.at(trough))
    }
  }
}

pub inline fn Risks.in_period(self, period: Size) -> Risk {
  claim period < @truths.size and identical(result.figures, @figures(period))
  claim identical(result.own, @own_figures(period))
  claim identical(result.worst_loss(), @worst_loss(period))
  claim if floats.are_exact() { result.is_true_of(@truths[period], @breach) }

  stored = @periods[period]
  Risk {
    figures: stored.figures,
    declines: @episodes[stored.first..stored.first + stored.decline_count],
    own: @own_figures(period),
    own_worst: if stored.own_worst is some(at) { @episodes.get(stored.first + at) } else { none },
    own_longest: if stored.has_own_longest { @episodes.get(stored.longest_at()) } else { none },
    own_slump: stored.own_slump,
    benchmark_last: stored.benchmark_last,
  }
}

// `market` is the benchmark's returns.
pub fn Fund.measure(self, market: [F64], decline_count: Size, take own: List<Figures>) -> Risks {
  claim if succeeds {
    result.truths.size == @own.spans.size and identical(result.breach, @breach)
  }

  claim if succeeds {
    every at, truth in result.truths { truth == @holding.rides(@own, at) }
  }

  var periods = List<Stored>(), all = List<Episode>()
  spec var truths = List<Rides>()
  periods.reserve_exact(@own.spans.size)
  for at, span in @own.spans {
    invariant periods.size == at and truths.size == at

    figures = @returns.figures(market, @own.shared_days, span.rows, at)
    spec earlier = all
    stored = @add_episodes(edit all, at, decline_count)
    prove every done in 0..at { periods[done].is_true_of(all, truths[done], @breach) } by {
      later_episodes_change_nothing(periods[done], earlier, all, truths[done], @breach)
    }

    periods.push(Stored { ..stored, figures })
    spec truths = truths + [@holding.rides(@own, at)]
  }

  // The copy has no spare room.
  Risks {
    periods,
    episodes: copy all[..],
    own,
    truths: proof_only(truths),
    breach: proof_only(@breach),
  }
}

inline fn Fund.add_episodes(self, edit all: List<Episode>, period: Size, count: Size) -> Stored {
  spec truth = @holding.rides(@own, period)
  proved require period < @own.spans.size
  claim all.size >= old all.size and identical(all[..old all.size], old all)
  claim result.is_true_of(all, truth, @breach)

  patience = if @own_declines.is_empty() { @breach?.patience } else { none }
  wanted = Wanted { count, floor: loss.no_move, patience }
  Episodes { deepest, longest, slump } =
    @common.episodes(@own.shared_days, @own.spans[period].rows, wanted)
  proof if @breach is some(asked) and @own_declines.size == 0 {
    prove @holding.on_shared(@own) == @holding.worth
    prove @own.own_spans[period].rows == @own.spans[period].rows
    less_can_be_wanted(truth.own, asked)
  }

  own = @own_declines.get(period)

  spec declines = deepest
  var stored = Stored {
    first: all.size,
    decline_count: u32(deepest.size),
    own_slump: if own is some(found) { found.slump } else { slump },
    benchmark_last: i32(@own.spans[period].benchmark_last),
  }

  all.append(deepest)
  if own is none {
    stored.own_worst = if stored.decline_count > 0 { 0 } else { none }
  } else if own?.deepest.first() is some(worst) {
    stored.own_worst = stored.decline_count
    all.push(worst)
  }

  if (if own is some(found) { found.longest } else { longest }) is some(own_longest) {
    stored.has_own_longest = true
    all.push(own_longest)
  }

  prove identical(all[stored.first..stored.first + stored.decline_count], declines)
  stored
}
