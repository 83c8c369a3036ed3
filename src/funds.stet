// Gets one fund's prices ready to be measured, in floats or in big integers, and searches them for
// declines.
import time { DayNumber }
import ./blocks { Blocks }
import ./calendar { Alignment, Input }
import ./dates
import ./episodes { Episode, Episodes }
import ./evidence { Evidence }
import ./figures { Figures, Returns }
import ./floats
import ./holdings { Holding }
import ./loss
import ./moments
import ./rides { Ride }
import ./search { Wanted }
import ./series { Series }
import ./shares { Ratio }
import ./summary { Stretch }

// Both kinds give the same answers. Floats are far quicker, but dividends and some splits
// outgrow them.
type Values = floats(Series) | integers(Blocks)

spec fn Values.are_on(self, days: [DayNumber]) -> Bool {
  match self {
    :floats(fund) => fund.size == days.size
    :integers(blocks) => blocks.fund.days == days
  }
}

spec fn Values.worths(self) -> [Int] {
  match self {
    :floats(fund) => fund.worths()
    :integers(blocks) => blocks.fund.worths()
  }
}

// A history that's ready to be measured over each of the periods.
pub type Fund {
  pub readonly own: read Alignment,
  pub readonly breach: Wanted?,   // asks for the declines that would break a limit, if any would
  common: Values,                 // on the dates that all the funds share
  pub readonly returns: Returns,  // between those dates

  // For each period, the declines on all of its own dates that may break a limit. It's empty if
  // there's no such limit, or the fund has no other dates.
  own_declines: List<Episodes>,
  pub readonly holding: ProofOnly<Holding>,
}
  claim @common.are_on(@own.shared_days) and @holding.worth.size == @own.days.size
  claim if @breach is some(wanted) { wanted.is_sound() }
  claim if floats.are_exact() { @common.worths() == @holding.on_shared(@own) }
  claim if @breach is some(wanted) and @own.days.size > @own.shared_days.size {
    are_found(@own_declines, @holding.worth, @own, wanted)
  } else {
    @own_declines.size == 0
  }

spec fn are_found(found: [Episodes], worth: [Int], own: Alignment, wanted: Wanted) -> Bool {
  found.size == own.spans.size and every at, span in own.own_spans {
    not floats.are_exact() or wanted.is_met_by(found[at], rides.over(own.days, worth, span.rows))
  }
}

pub fn Fund.new(input: Input, own: Alignment, breach: Wanted?) -> Fund {
  proved require own.days == input.prices.dates.all
  proved require if breach is some(wanted) { wanted.is_sound() }
  claim identical(result.own, own) and identical(result.breach, breach)
  claim if floats.are_exact() { input.prices.give(result.holding.worth) }

  var values = input.prices.values(series.padding) else return in_integers(input, own, breach)
  spec holding = Holding { worth: floats.wholes(values) }
  var own_declines = List<Episodes>()
  if breach is some(wanted) and own.days.size > own.shared_days.size {
    whole = series.outline(values)
    own_declines = own.own_spans.map(span => search.find(whole, own.days, span.rows, wanted))
    values = whole.into_values()
  }

  own.keep_shared(edit values)
  prove floats.wholes(values) == holding.on_shared(own)
  (common, changes) = series.with_returns(values)
  returns = Returns { name: input.name, changes }
  Fund { own, breach, common: :floats(common), returns, own_declines, holding: proof_only(holding) }
}

fn in_integers(input: Input, own: Alignment, breach: Wanted?) -> Fund {
  proved require own.days == input.prices.dates.all
  proved require if breach is some(wanted) { wanted.is_sound() }
  claim identical(result.own, own) and identical(result.breach, breach)
  claim input.prices.give(result.holding.worth)

  history = input.prices.history(own.days)
  spec holding = Holding { worth: history.worths() }
  on_shared = history.on_days(own.shared_days)
  prove on_shared.worths() == holding.on_shared(own)
  var own_declines = List<Episodes>()
  if breach is some(wanted) and own.days.size > own.shared_days.size {
    whole = Values.integers(Blocks(history))
    own_declines = own.own_spans.map(span => whole.episodes(own.days, span.rows, wanted))
  }

  returns = Returns { name: input.name, changes: moments.returns_of(on_shared) }
  Fund {
    own,
    breach,
    common: :integers(Blocks(on_shared)),
    returns,
    own_declines,
    holding: proof_only(holding),
  }
}

// How the holding's value changed from a period's first shared date to its last.
pub fn Fund.change(self, period: Size) -> Ratio {
  spec worth = @holding.on_shared(@own)
  require period < @own.spans.size
  claim if floats.are_exact() {
    rows = @own.spans[period].rows
    result.is_between(worth[rows.start], worth[rows.end - 1])
  }

  (first, last) = (@own.spans[period].rows.start, @own.spans[period].rows.end - 1)
  match @common {
    :floats(fund) => Ratio(floats.integer(fund.values[first]), floats.integer(fund.values[last]))
    :integers(blocks) => blocks.fund.change(first, last)
  }
}

// Returns a period's deepest declines on the shared dates, and what the limits judge in it.
pub inline fn Fund.search(
  self,
  period: Size,
  count: Size,
  judged: Figures,
) -> (List<Episode>, Evidence) {
  spec truth = @holding.rides(@own, period)
  proved require period < @own.spans.size
  claim identical(result.1.figures, judged)
  claim if floats.are_exact() {
    episodes.begin_with_worst(result.0, truth.shared, 1, 1) and result.1.is_true_of(truth, @breach)
  }

  span = @own.spans[period]
  listed = Wanted { count, floor: loss.no_move, patience: none }
  if @own_declines.get(period) is some(on_own_dates) {
    on_shared_dates = @common.episodes(@own.shared_days, span.rows, listed)
    return (take on_shared_dates.deepest, Evidence(judged, on_own_dates, i32(span.benchmark_last)))
  }

  // If a limit needs the fund's own dates then they're all shared, so one search does for both.
  proof if @breach is some(asked) {
    prove @holding.on_shared(@own) == @holding.worth
    prove @own.own_spans[period].rows == span.rows
    less_can_be_wanted(truth.own, asked)
  }

  wanted = Wanted { ..listed, patience: @breach?.patience }
  found = @common.episodes(@own.shared_days, span.rows, wanted)
  evidence = Evidence(judged, found, i32(span.benchmark_last))
  (take found.deepest, evidence)
}

// This may return more than is wanted.
fn Values.episodes(self, days: [DayNumber], period: Stretch, wanted: Wanted) -> Episodes {
  spec ride = rides.over(days, @worths(), period)
  proved require @are_on(days), dates.is_rising(days), period.end <= days.size, wanted.is_sound()
  claim if floats.are_exact() { wanted.is_met_by(result, ride) }

  proof less_can_be_wanted(ride, wanted)
  match self {
    :floats(fund) => search.find(fund, days, period, wanted)
    :integers(fund) => Episodes(fund, period, wanted.count)
  }
}

proof fn less_can_be_wanted(ride: Ride, wanted: Wanted) {
  spec floor = wanted.floor

  require wanted.is_sound()

  claim if floats.are_exact() and ride.keeps_at_least(1, 1) {
    ride.keeps_at_least(floats.whole(floor.before), floats.whole(floor.after))
  }
}
