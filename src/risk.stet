// Keeps what was measured of one fund in each period, after its prices have been dropped.
import ./episodes { Episode }
import ./evidence { Evidence }
import ./figures { Figures }
import ./floats
import ./funds { Fund }
import ./loss { Loss }
import ./rides { Ride, Rides }
import ./search { Wanted }

// How rough a period was on the shared dates, as the tables show it. The worst decline is first.
pub data Risk { figures: Figures, declines: [Episode] }

pub fn Risk.worst_loss(self) -> Loss { @declines.first()?.loss else :floats(loss.no_move) }

// A fund's risk in each period, and what the limits judge in it.
pub type Risks {
  periods: List<Stored>,
  declines: List<Episode>,   // for all the periods, since one list is quicker to report from
  evidence: List<Evidence>,  // empty if no limit needs any, to save memory
  pub readonly truths: ProofOnly<List<Rides>>,
  pub readonly watch: ProofOnly<Wanted?>,
}
  claim @truths.size == @periods.size and (@watch is none or @evidence.size == @periods.size)
  claim every at, stored in @periods { stored.is_true_of(@declines, @truths[at].shared) }
  claim @evidence.size <= @truths.size and every at, found in @evidence {
    not floats.are_exact() or found.is_true_of(@truths[at], @watch)
  }

// A Risk whose declines are those from `start` up to `end` in the one list.
type Stored { figures: Figures, start: Size, end: Size }

spec fn Stored.is_true_of(self, all: [Episode], ride: Ride) -> Bool {
  @start <= @end <= all.size
    and (not floats.are_exact() or episodes.begin_with_worst(all[@start..@end], ride, 1, 1))
}

// The period's volatility and beta on the shared dates.
pub spec fn Risks.figures(self, period: Int) -> Figures {
  if 0 <= period < @periods.size { @periods[period].figures } else { Figures {} }
}

// The depth of the period's worst decline on the shared dates, or no loss if the fund never fell.
pub spec fn Risks.worst_loss(self, period: Int) -> Loss {
  opaque

  require 0 <= period < @truths.size
  claim if floats.are_exact() {
    result.is_exact() and is_worst_loss(result, @truths[period].shared)
  }

  stored = @periods[period]
  floats.converts_exactly(1)
  if stored.start < stored.end { @declines[stored.start].loss } else { :floats(loss.no_move) }
}

pub spec fn is_worst_loss(lost: Loss, ride: Ride) -> Bool {
  opaque
  (ride.keeps_at_least(1, 1) and lost.is_between(1, 1)) or any peak in ride.start..ride.end {
    any trough in ride.start..ride.end {
      ride.is_worst(peak, trough) and lost.is_between(ride.at(peak), ride.at(trough))
    }
  }
}

pub inline fn Risks.in_period(self, period: Size) -> Risk {
  claim period < @truths.size and identical(result.figures, @figures(period))
  claim identical(result.worst_loss(), @worst_loss(period))
  claim if floats.are_exact() {
    episodes.begin_with_worst(result.declines, @truths[period].shared, 1, 1)
  }

  stored = @periods[period]
  Risk { figures: stored.figures, declines: @declines[stored.start..stored.end] }
}

const no_evidence = Evidence {}

pub inline fn Risks.evidence_in(self, period: Size) -> read Evidence {
  require period < @periods.size
  claim identical(result.figures, @judged_figures(period))
  claim if floats.are_exact() { result.is_true_of(@truths[period], @watch) }

  @evidence.get(period) else no_evidence
}

// The volatility and beta that the limits judge in the period.
pub spec fn Risks.judged_figures(self, period: Int) -> Figures {
  if 0 <= period < @evidence.size { @evidence[period].figures } else { Figures {} }
}

// `market` is the benchmark's returns between the shared dates. `judged` has the volatility and
// beta that the limits judge in each period, and is empty if neither has a limit.
pub fn Risks.new(fund: Fund, market: [F64], decline_count: Size, judged: [Figures]) -> Risks {
  claim if succeeds {
    result.truths.size == fund.alignment.spans.size and identical(result.watch, fund.watch)
  }

  claim if succeeds {
    every at, truth in result.truths { truth == fund.holding.rides(fund.alignment, at) }
  }

  spans = fund.alignment.spans
  has_limits = fund.watch is not none or not judged.is_empty()
  var periods = List<Stored>(), declines = List<Episode>(), evidence = List<Evidence>()
  spec var truths = List<Rides>()
  periods.reserve_exact(spans.size)
  if has_limits { evidence.reserve_exact(spans.size) }
  for at, span in spans {
    invariant periods.size == at and truths.size == at
    invariant evidence.size == if has_limits { at } else { 0 }

    figures = fund.returns.figures(market, fund.alignment.shared_days, span.rows, at)
    (deepest, found) = fund.search(at, decline_count, judged.get(at) else Figures {})
    periods.push(Stored { figures, start: declines.size, end: declines.size + deepest.size })
    declines.append(deepest)
    if has_limits { evidence.push(found) }
    spec truths = truths + [fund.holding.rides(fund.alignment, at)]
  }

  // The copy has no spare room.
  Risks {
    periods,
    declines: copy declines[..],
    evidence,
    truths: proof_only(truths),
    watch: proof_only(fund.watch),
  }
}
