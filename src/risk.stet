// Measures how rough one fund's ride was over a period.
import time { DayNumber }
import ./blocks { Blocks }
import ./calendar { Alignment, Input, Period, Span }
import ./dates
import ./floats
import ./episodes { Episode, Episodes }
import ./evidence { Evidence }
import ./figures { Figures, Returns }
import ./loss { Loss }
import ./moments
import ./rides { Ride, Rides }
import ./search { Wanted }
import ./series { Series }
import ./shares { Ratio }
import ./summary { Stretch }

// Both kinds give the same answers. Floats are far quicker, but dividends and some splits
// outgrow them.
type Values = floats(Series) | integers(Blocks)

spec fn Values.are_on(self, days: [DayNumber]) -> Bool {
  match self {
    :floats(fund) => fund.size == days.size
    :integers(blocks) => blocks.fund.days == days
  }
}

spec fn Values.worths(self) -> [Int] {
  match self {
    :floats(fund) => fund.worths()
    :integers(blocks) => blocks.fund.worths()
  }
}

// What a holding was worth on each of its file's own dates.
pub spec data Holding { worth: List<Int> }

pub spec fn Holding.on_shared(self, own: Alignment) -> [Int] {
  opaque

  claim result.size == own.shared_days.size
  claim every at, day in own.shared_days {
    result[at] == (@worth.get(dates.row_of(own.days, day)) else 0)
  }

  own.shared_days.map(day => @worth.get(dates.row_of(own.days, day)) else 0)
}

// Whether one ride has the span's shared days, each with its own value, and the other has all of
// the file's days in its period.
pub spec fn Holding.has(
  self,
  truth: Rides,
  days: [DayNumber],
  shared_days: [DayNumber],
  span: Span,
) -> Bool {
  opaque
  (shared, own) = (truth.shared, truth.own)
  shared.days == shared_days
    and shared.start == span.rows.start
    and shared.end == span.rows.end
    and own.days == days
    and own.worth == @worth
    and 0 <= own.start < own.end <= days.size
    and (every at, day in shared_days {
      shared.worth.get(at) == (@worth.get(dates.row_of(days, day)) else 0)
    })
    and is_all_of(own, span.period)
    and truth.benchmark_last == span.benchmark_last
}

// Rule 7: the limits see just the fund's prices in the period, whatever the other files have.
spec fn is_all_of(own: Ride, period: Period) -> Bool {
  every row, day in own.days { period.has(day) == (own.start <= row < own.end) }
}

pub spec fn Holding.rides(self, own: Alignment, period: Int) -> Rides {
  require 0 <= period < own.spans.size
  claim @has(result, own.days, own.shared_days, own.spans[period])

  Rides {
    shared: rides.over(own.shared_days, @on_shared(own), own.spans[period].rows),
    own: rides.over(own.days, @worth, own.own_spans[period].rows),
    benchmark_last: own.spans[period].benchmark_last,
  }
}

// A history that's ready to be measured over each of the periods.
pub type Fund {
  pub readonly own: read Alignment,
  pub readonly breach: Wanted?,   // asks for the declines that would break a limit, if any would
  common: Values,                 // on the dates that all the funds share
  pub readonly returns: Returns,  // between those dates

  // For each period, the declines on all of its own dates that may break a limit. It's empty if
  // there's no such limit, or the fund has no other dates.
  own_declines: List<Episodes>,
  pub readonly holding: ProofOnly<Holding>,
}
  claim @common.are_on(@own.shared_days) and @holding.worth.size == @own.days.size
  claim if @breach is some(wanted) { wanted.is_sound() }
  claim if floats.are_exact() { @common.worths() == @holding.on_shared(@own) }
  claim if @breach is some(wanted) and @own.days.size > @own.shared_days.size {
    are_found(@own_declines, @holding.worth, @own, wanted)
  } else {
    @own_declines.size == 0
  }

spec fn are_found(found: [Episodes], worth: [Int], own: Alignment, wanted: Wanted) -> Bool {
  found.size == own.spans.size and every at, span in own.own_spans {
    not floats.are_exact() or wanted.is_met_by(found[at], rides.over(own.days, worth, span.rows))
  }
}

pub fn Fund.new(input: Input, own: Alignment, breach: Wanted?) -> Fund {
  proved require own.days == input.prices.dates.all
  proved require if breach is some(wanted) { wanted.is_sound() }
  claim identical(result.own, own) and identical(result.breach, breach)
  claim if floats.are_exact() { input.prices.give(result.holding.worth) }

  var values = input.prices.values(series.padding) else return in_integers(input, own, breach)
  spec holding = Holding { worth: floats.wholes(values) }
  var own_declines = List<Episodes>()
  if breach is some(wanted) and own.days.size > own.shared_days.size {
    whole = series.outline(values)
    own_declines = own.own_spans.map(span => search.find(whole, own.days, span.rows, wanted))
    values = whole.into_values()
  }

  own.keep_shared(edit values)
  prove floats.wholes(values) == holding.on_shared(own)
  (common, changes) = series.with_returns(values)
  returns = Returns { name: input.name, changes }
  Fund { own, breach, common: :floats(common), returns, own_declines, holding: proof_only(holding) }
}

fn in_integers(input: Input, own: Alignment, breach: Wanted?) -> Fund {
  proved require own.days == input.prices.dates.all
  proved require if breach is some(wanted) { wanted.is_sound() }
  claim identical(result.own, own) and identical(result.breach, breach)
  claim input.prices.give(result.holding.worth)

  history = input.prices.history(own.days)
  spec holding = Holding { worth: history.worths() }
  on_shared = history.on_days(own.shared_days)
  prove on_shared.worths() == holding.on_shared(own)
  var own_declines = List<Episodes>()
  if breach is some(wanted) and own.days.size > own.shared_days.size {
    whole = Values.integers(Blocks(history))
    own_declines = own.own_spans.map(span => whole.episodes(own.days, span.rows, wanted))
  }

  returns = Returns { name: input.name, changes: moments.returns_of(on_shared) }
  Fund {
    own,
    breach,
    common: :integers(Blocks(on_shared)),
    returns,
    own_declines,
    holding: proof_only(holding),
  }
}

// How the holding's value changed from a period's first shared date to its last.
pub fn Fund.change(self, period: Size) -> Ratio {
  spec worth = @holding.on_shared(@own)
  require period < @own.spans.size
  claim if floats.are_exact() {
    rows = @own.spans[period].rows
    result.is_between(worth[rows.start], worth[rows.end - 1])
  }

  (first, last) = (@own.spans[period].rows.start, @own.spans[period].rows.end - 1)
  match @common {
    :floats(fund) => Ratio(floats.integer(fund.values[first]), floats.integer(fund.values[last]))
    :integers(blocks) => blocks.fund.change(first, last)
  }
}

// Returns a period's deepest declines on the shared dates, and what the limits judge in it.
pub inline fn Fund.search(
  self,
  period: Size,
  count: Size,
  judged: Figures,
) -> (List<Episode>, Evidence) {
  spec truth = @holding.rides(@own, period)
  proved require period < @own.spans.size
  claim identical(result.1.figures, judged)
  claim if floats.are_exact() {
    episodes.begin_with_worst(result.0, truth.shared, 1, 1) and result.1.is_true_of(truth, @breach)
  }

  span = @own.spans[period]
  listed = Wanted { count, floor: loss.no_move, patience: none }
  if @own_declines.get(period) is some(on_own_dates) {
    on_shared_dates = @common.episodes(@own.shared_days, span.rows, listed)
    return (take on_shared_dates.deepest, Evidence(judged, on_own_dates, i32(span.benchmark_last)))
  }

  // If a limit needs the fund's own dates then they're all shared, so one search does for both.
  proof if @breach is some(asked) {
    prove @holding.on_shared(@own) == @holding.worth
    prove @own.own_spans[period].rows == span.rows
    less_can_be_wanted(truth.own, asked)
  }

  wanted = Wanted { ..listed, patience: @breach?.patience }
  found = @common.episodes(@own.shared_days, span.rows, wanted)
  evidence = Evidence(judged, found, i32(span.benchmark_last))
  (take found.deepest, evidence)
}

// This may return more than is wanted.
fn Values.episodes(self, days: [DayNumber], period: Stretch, wanted: Wanted) -> Episodes {
  spec ride = rides.over(days, @worths(), period)
  proved require @are_on(days), dates.is_rising(days), period.end <= days.size, wanted.is_sound()
  claim if floats.are_exact() { wanted.is_met_by(result, ride) }

  proof less_can_be_wanted(ride, wanted)
  match self {
    :floats(fund) => search.find(fund, days, period, wanted)
    :integers(fund) => Episodes(fund, period, wanted.count)
  }
}

proof fn less_can_be_wanted(ride: Ride, wanted: Wanted) {
  spec floor = wanted.floor

  require wanted.is_sound()

  claim if floats.are_exact() and ride.keeps_at_least(1, 1) {
    ride.keeps_at_least(floats.whole(floor.before), floats.whole(floor.after))
  }
}

// How rough a period was on the shared dates, as the tables show it. The worst decline is first.
pub data Risk { figures: Figures, declines: [Episode] }

pub fn Risk.worst_loss(self) -> Loss { @declines.first()?.loss else :floats(loss.no_move) }

// A fund's risk in each period, and what the limits judge in it.
pub type Risks {
  periods: List<Stored>,
  declines: List<Episode>,   // for all the periods, since one list is quicker to report from
  evidence: List<Evidence>,  // empty if no limit needs any, to save memory
  pub readonly truths: ProofOnly<List<Rides>>,
  pub readonly breach: ProofOnly<Wanted?>,
}
  claim @truths.size == @periods.size and (@breach is none or @evidence.size == @periods.size)
  claim every at, stored in @periods { stored.is_true_of(@declines, @truths[at].shared) }
  claim @evidence.size <= @truths.size and every at, found in @evidence {
    not floats.are_exact() or found.is_true_of(@truths[at], @breach)
  }

// A Risk whose declines are those from `start` up to `end` in the one list.
type Stored { figures: Figures, start: Size, end: Size }

spec fn Stored.is_true_of(self, all: [Episode], ride: Ride) -> Bool {
  @start <= @end <= all.size
    and (not floats.are_exact() or episodes.begin_with_worst(all[@start..@end], ride, 1, 1))
}

proof fn later_declines_change_nothing(
  stored: Stored,
  all: [Episode],
  more: [Episode],
  ride: Ride,
) {
  require stored.is_true_of(all, ride), all.size <= more.size, identical(more[..all.size], all)
  claim stored.is_true_of(more, ride)
}

// The period's volatility and beta on the shared dates.
pub spec fn Risks.figures(self, period: Int) -> Figures {
  if 0 <= period < @periods.size { @periods[period].figures } else { Figures {} }
}

// The depth of the period's worst decline on the shared dates, or no loss if the fund never fell.
pub spec fn Risks.worst_loss(self, period: Int) -> Loss {
  opaque

  require 0 <= period < @truths.size
  claim if floats.are_exact() {
    result.is_exact() and is_worst_loss(result, @truths[period].shared)
  }

  stored = @periods[period]
  floats.converts_exactly(1)
  if stored.start < stored.end { @declines[stored.start].loss } else { :floats(loss.no_move) }
}

pub spec fn is_worst_loss(lost: Loss, ride: Ride) -> Bool {
  opaque
  (ride.keeps_at_least(1, 1) and lost.is_between(1, 1)) or any peak in ride.start..ride.end {
    any trough in ride.start..ride.end {
      ride.is_worst(peak, trough) and lost.is_between(ride.at(peak), ride.at(trough))
    }
  }
}

pub inline fn Risks.in_period(self, period: Size) -> Risk {
  claim period < @truths.size and identical(result.figures, @figures(period))
  claim identical(result.worst_loss(), @worst_loss(period))
  claim if floats.are_exact() {
    episodes.begin_with_worst(result.declines, @truths[period].shared, 1, 1)
  }

  stored = @periods[period]
  Risk { figures: stored.figures, declines: @declines[stored.start..stored.end] }
}

const no_evidence = Evidence {}

pub inline fn Risks.evidence_in(self, period: Size) -> read Evidence {
  require period < @periods.size
  claim identical(result.figures, @judged_figures(period))
  claim if floats.are_exact() { result.is_true_of(@truths[period], @breach) }

  @evidence.get(period) else no_evidence
}

// The volatility and beta that the limits judge in the period.
pub spec fn Risks.judged_figures(self, period: Int) -> Figures {
  if 0 <= period < @evidence.size { @evidence[period].figures } else { Figures {} }
}

// `market` is the benchmark's returns between the shared dates. `judged` has the volatility and
// beta that the limits judge in each period, and is empty if neither has a limit.
pub fn Risks.new(fund: Fund, market: [F64], decline_count: Size, judged: [Figures]) -> Risks {
  claim if succeeds {
    result.truths.size == fund.own.spans.size and identical(result.breach, fund.breach)
  }

  claim if succeeds {
    every at, truth in result.truths { truth == fund.holding.rides(fund.own, at) }
  }

  spans = fund.own.spans
  has_limits = fund.breach is not none or not judged.is_empty()
  var periods = List<Stored>(), declines = List<Episode>(), evidence = List<Evidence>()
  spec var truths = List<Rides>()
  periods.reserve_exact(spans.size)
  if has_limits { evidence.reserve_exact(spans.size) }
  for at, span in spans {
    invariant periods.size == at and truths.size == at
    invariant evidence.size == if has_limits { at } else { 0 }

    figures = fund.returns.figures(market, fund.own.shared_days, span.rows, at)
    (deepest, found) = fund.search(at, decline_count, judged.get(at) else Figures {})
    spec earlier = declines
    periods.push(Stored { figures, start: declines.size, end: declines.size + deepest.size })
    declines.append(deepest)
    prove every done in 0..at { periods[done].is_true_of(declines, truths[done].shared) } by {
      later_declines_change_nothing(periods[done], earlier, declines, truths[done].shared)
    }

    if has_limits { evidence.push(found) }
    spec truths = truths + [fund.holding.rides(fund.own, at)]
  }

  // The copy has no spare room.
  Risks {
    periods,
    declines: copy declines[..],
    evidence,
    truths: proof_only(truths),
    breach: proof_only(fund.breach),
  }
}
