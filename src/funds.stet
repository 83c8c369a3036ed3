// Gets one fund's prices ready to be measured, in floats or in big integers, and searches them for
// declines.
import time { DayNumber }
import ./blocks { Blocks }
import ./calendar { Alignment, Input }
import ./dates
import ./episodes { Episode, Episodes }
import ./evidence { Evidence }
import ./figures { Figures, Returns }
import ./floats
import ./holdings { Holding }
import ./loss
import ./moments
import ./rides { Ride }
import ./search { Wanted }
import ./series { Series }
import ./shares { Ratio }
import ./summary { Stretch }

// A holding's values, with a summary of each block of them. Both kinds give the same answers.
// Floats are far quicker, but dividends and some splits outgrow them.
type Summarized = floats(Series) | integers(Blocks)

spec fn Summarized.are_on(self, days: [DayNumber]) -> Bool {
  match self {
    :floats(fund) => fund.size == days.size
    :integers(blocks) => blocks.fund.days == days
  }
}

spec fn Summarized.worths(self) -> [Int] {
  match self {
    :floats(fund) => fund.worths()
    :integers(blocks) => blocks.fund.worths()
  }
}

// A history that's ready to be measured over each of the periods.
pub type Fund {
  pub readonly alignment: read Alignment,
  pub readonly watch: Wanted?,    // asks for the declines that would break a limit, if any would
  shared: Summarized,             // on the dates that all the funds share
  pub readonly returns: Returns,  // between those dates

  // For each period, the declines on all of its own dates that may break a limit. It's empty if
  // there's no such limit, or the fund has no other dates.
  own_episodes: List<Episodes>,
  pub readonly holding: ProofOnly<Holding>,
}
  claim @shared.are_on(@alignment.shared_days) and @holding.worth.size == @alignment.days.size
  claim if @watch is some(wanted) { wanted.is_sound() }
  claim if floats.are_exact() { @shared.worths() == @holding.on_shared(@alignment) }
  claim if @watch is some(wanted) and @alignment.days.size > @alignment.shared_days.size {
    are_found(@own_episodes, @holding.worth, @alignment, wanted)
  } else {
    @own_episodes.size == 0
  }

spec fn are_found(found: [Episodes], worth: [Int], alignment: Alignment, wanted: Wanted) -> Bool {
  found.size == alignment.spans.size and every at, span in alignment.own_spans {
    not floats.are_exact()
      or wanted.is_met_by(found[at], rides.over(alignment.days, worth, span.rows))
  }
}

pub fn Fund.new(input: Input, alignment: Alignment, watch: Wanted?) -> Fund {
  proved require alignment.days == input.prices.dates.all
  proved require if watch is some(wanted) { wanted.is_sound() }
  claim identical(result.alignment, alignment) and identical(result.watch, watch)
  claim if floats.are_exact() { input.prices.give(result.holding.worth) }

  var values = input.prices.values(series.padding) else return in_integers(input, alignment, watch)
  spec holding = Holding { worth: floats.wholes(values) }
  var own_episodes = List<Episodes>()
  if watch is some(wanted) and alignment.days.size > alignment.shared_days.size {
    whole = series.outline(values)
    own_episodes =
      alignment.own_spans.map(span => search.find(whole, alignment.days, span.rows, wanted))
    values = whole.into_values()
  }

  alignment.keep_shared(edit values)
  prove floats.wholes(values) == holding.on_shared(alignment)
  (shared, changes) = series.with_returns(values)
  returns = Returns { name: input.name, changes }
  Fund {
    alignment,
    watch,
    shared: :floats(shared),
    returns,
    own_episodes,
    holding: proof_only(holding),
  }
}

fn in_integers(input: Input, alignment: Alignment, watch: Wanted?) -> Fund {
  proved require alignment.days == input.prices.dates.all
  proved require if watch is some(wanted) { wanted.is_sound() }
  claim identical(result.alignment, alignment) and identical(result.watch, watch)
  claim input.prices.give(result.holding.worth)

  history = input.prices.history(alignment.days)
  spec holding = Holding { worth: history.worths() }
  on_shared = history.on_days(alignment.shared_days)
  prove on_shared.worths() == holding.on_shared(alignment)
  var own_episodes = List<Episodes>()
  if watch is some(wanted) and alignment.days.size > alignment.shared_days.size {
    whole = Summarized.integers(Blocks(history))
    own_episodes =
      alignment.own_spans.map(span => whole.episodes(alignment.days, span.rows, wanted))
  }

  returns = Returns { name: input.name, changes: moments.returns_of(on_shared) }
  Fund {
    alignment,
    watch,
    shared: :integers(Blocks(on_shared)),
    returns,
    own_episodes,
    holding: proof_only(holding),
  }
}

pub fn Fund.into_returns(take self) -> Returns { @returns }

// How the holding's value changed from a period's first shared date to its last.
pub fn Fund.change(self, period: Size) -> Ratio {
  spec worth = @holding.on_shared(@alignment)
  require period < @alignment.spans.size
  claim if floats.are_exact() {
    rows = @alignment.spans[period].rows
    result.is_between(worth[rows.start], worth[rows.end - 1])
  }

  span = @alignment.spans[period]
  (first, last) = (span.rows.start, span.rows.end - 1)
  match @shared {
    :floats(fund) => Ratio(floats.integer(fund.values[first]), floats.integer(fund.values[last]))
    :integers(blocks) => blocks.fund.change(first, last)
  }
}

// Returns a period's deepest declines on the shared dates, and what the limits judge in it.
pub inline fn Fund.search(
  self,
  period: Size,
  count: Size,
  judged: Figures,
) -> (List<Episode>, Evidence) {
  spec truth = @holding.rides(@alignment, period)
  proved require period < @alignment.spans.size
  claim identical(result.1.figures, judged)
  claim if floats.are_exact() {
    episodes.begin_with_worst(result.0, truth.shared, 1, 1) and result.1.is_true_of(truth, @watch)
  }

  span = @alignment.spans[period]
  listed = Wanted { count, floor: loss.no_move, patience: none }
  if @own_episodes.get(period) is some(on_own_dates) {
    on_shared_dates = @shared.episodes(@alignment.shared_days, span.rows, listed)
    return (take on_shared_dates.deepest, Evidence(judged, on_own_dates, i32(span.benchmark_last)))
  }

  // If a limit needs the fund's own dates then they're all shared, so one search does for both.
  proof if @watch is some(asked) {
    prove @holding.on_shared(@alignment) == @holding.worth
    prove @alignment.own_spans[period].rows == span.rows
    less_can_be_wanted(truth.own, asked)
  }

  wanted = Wanted { ..listed, patience: @watch?.patience }
  found = @shared.episodes(@alignment.shared_days, span.rows, wanted)
  evidence = Evidence(judged, found, i32(span.benchmark_last))
  (take found.deepest, evidence)
}

// This may return more than is wanted.
fn Summarized.episodes(self, days: [DayNumber], period: Stretch, wanted: Wanted) -> Episodes {
  spec ride = rides.over(days, @worths(), period)
  proved require @are_on(days), dates.is_rising(days), period.end <= days.size, wanted.is_sound()
  claim if floats.are_exact() { wanted.is_met_by(result, ride) }

  proof less_can_be_wanted(ride, wanted)
  match self {
    :floats(fund) => search.find(fund, days, period, wanted)
    :integers(fund) => Episodes(fund, period, wanted.count)
  }
}

proof fn less_can_be_wanted(ride: Ride, wanted: Wanted) {
  spec floor = wanted.floor

  require wanted.is_sound()

  claim if floats.are_exact() and ride.keeps_at_least(1, 1) {
    ride.keeps_at_least(floats.whole(floor.before), floats.whole(floor.after))
  }
}
