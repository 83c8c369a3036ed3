// Checks a fund against the club's risk limits. A figure that's exactly at its limit is within it.
import ./episodes { Day, Episode }
import ./evidence { Evidence }
import ./figures { Figures }
import ./floats
import ./loss { Move, Percent }
import ./rides { Ride, Rides }
import ./risk { Risks }
import ./search { Wanted }

pub type Beta = Decimal(4) where it >= 0

pub data Limits {
  volatility: Percent? = none,
  beta: Beta? = none,  // in either direction
  decline: Percent? = none,
  recovery_days: Size? = none,  // from the peak of any decline
}

pub type Finding =
  | volatility(figure: F64, limit: Percent)
  | beta(figure: F64, limit: Beta)
  | decline(Episode, limit: Percent)
  | recovery(Episode, limit: Size)
  | no_volatility
  | no_beta
  | no_recovery(last_price: Day)

// Rule 6, as a member sees it: nobody who bought in the period lost more than the club allows, or
// had to wait longer to get their money back.
pub spec fn Limits.decline_and_recovery_hold_on(self, ride: Ride) -> Bool {
  opaque
  not @decline_is_broken_on(ride) and not @recovery_is_broken_on(ride)
}

pub spec fn Limits.decline_is_broken_on(self, ride: Ride) -> Bool {
  @decline is some(limit) and not ride.keeps_at_least(loss.million, loss.left_at(limit))
}

pub spec fn Limits.recovery_is_broken_on(self, ride: Ride) -> Bool {
  @recovery_days is some(days) and not ride.waits_at_most(days)
}

// Rule 6: its prices stop while a buyer is down, and the benchmark's go on to that buyer's
// deadline.
pub spec fn Limits.recovery_is_due_in(self, truth: Rides) -> Bool {
  @recovery_days is some(days) and truth.own.leaves_someone_due(days, truth.benchmark_last)
}

// Each figure that has a limit is known, and isn't over it.
pub spec fn Limits.volatility_and_beta_hold_for(self, figures: Figures) -> Bool {
  (if @volatility is some(limit) {
    figures.volatility is some(figure) and figure <= F64(limit)
  } else {
    true
  })
    and if @beta is some(limit) {
      figures.beta is some(figure) and figure.abs() <= F64(limit)
    } else {
      true
    }
}

pub spec fn Limits.are_watched_by(self, watch: Wanted?) -> Bool {
  wanted = watch else return @decline is none and @recovery_days is none
  wanted.is_sound()
    and wanted.patience == @recovery_days
    and if @decline is some(limit) {
      floats.whole(wanted.floor.before) == loss.million
        and floats.whole(wanted.floor.after) == loss.left_at(limit)
    } else {
      true
    }
}

// Asks a search to watch for the declines that would break a limit, unless none could.
pub fn Limits.watch(self) -> Wanted? {
  claim @are_watched_by(result)

  if @decline is none and @recovery_days is none { return none }
  floor = @decline.map(loss.move_at) else Move { before: 1.0, after: 0.0 }
  Wanted { count: 1, floor, patience: @recovery_days }
}

// Returns nothing only if the fund is known to be within every limit.
pub fn Limits.check(self, evidence: Evidence) -> List<Finding> {
  claim result.is_empty()
    == (@volatility_and_beta_hold_for(evidence.figures)
      and not @is_too_deep(evidence)
      and not @is_too_long(evidence)
      and not @is_due(evidence))
  claim result.any(finding => finding is :decline(_, _)) == @is_too_deep(evidence)
  claim result.any(finding => finding is :recovery(_, _)) == @is_too_long(evidence)
  claim result.any(finding => finding is :no_recovery(_))
    == (@is_due(evidence) and not @is_too_long(evidence))

  var findings = List<Finding>()
  if @volatility is some(limit) {
    match evidence.figures.volatility {
      some(figure) => if not figure <= F64(limit) { findings.push(:volatility(figure, limit)) }
      none => findings.push(:no_volatility)
    }
  }

  if @beta is some(limit) {
    match evidence.figures.beta {
      some(figure) => if not figure.abs() <= F64(limit) { findings.push(:beta(figure, limit)) }
      none => findings.push(:no_beta)
    }
  }

  if @decline is some(limit) and evidence.worst is some(worst) and worst.loss.exceeds(limit) {
    findings.push(:decline(worst, limit))
  }

  if @recovery_days is some(limit) {
    if evidence.longest is some(longest) and longest.least_days_to_recover() > limit {
      findings.push(:recovery(longest, limit))
    } else if evidence.slump is some(slump) and slump.peak + limit <= evidence.benchmark_last {
      findings.push(:no_recovery(slump.last))
    }
  }

  findings
}

spec fn Limits.is_too_deep(self, evidence: Evidence) -> Bool {
  @decline is some(limit) and evidence.worst is some(worst) and worst.loss.exceeds(limit)
}

spec fn Limits.is_too_long(self, evidence: Evidence) -> Bool {
  @recovery_days is some(days)
    and evidence.longest is some(longest)
    and longest.least_days_to_recover() > days
}

spec fn Limits.is_due(self, evidence: Evidence) -> Bool {
  @recovery_days is some(days)
    and evidence.slump is some(slump)
    and slump.peak + days <= evidence.benchmark_last
}

// Rule 6: there are no findings just if the fund kept every limit in this period.
pub inline fn Limits.findings(self, risks: Risks, period: Size) -> List<Finding> {
  proved require @are_watched_by(risks.watch)
  claim if floats.are_exact() { result.is_empty() == @are_all_kept_by(risks, period) }

  // Rule 7: each of these goes by the fund's own ride and that one limit.
  claim if floats.are_exact() {
    result.any(finding => finding is :decline(_, _))
        == @decline_is_broken_on(risks.truths[period].own)
      and result.any(finding => finding is :recovery(_, _))
        == @recovery_is_broken_on(risks.truths[period].own)
  }

  // Rule 6: a recovery that isn't known to be late is unchecked just if it's due.
  claim if floats.are_exact() {
    truth = risks.truths[period]
    result.any(finding => finding is :no_recovery(_))
      == (@recovery_is_due_in(truth) and not @recovery_is_broken_on(truth.own))
  }

  evidence = risks.evidence_in(period)
  proof if floats.are_exact() {
    two_episodes_decide(self, evidence, risks.truths[period], risks.watch)
    the_slump_decides(self, evidence, risks.truths[period], risks.watch)
  }

  @check(evidence)
}

// Whether the fund kept all four limits in this period, and none of them is unchecked.
pub spec fn Limits.are_all_kept_by(self, risks: Risks, period: Int) -> Bool {
  0 <= period < risks.truths.size
    and @volatility_and_beta_hold_for(risks.judged_figures(period))
    and @decline_and_recovery_hold_on(risks.truths[period].own)
    and not @recovery_is_due_in(risks.truths[period])
}

proof fn two_episodes_decide(club: Limits, evidence: Evidence, truth: Rides, watch: Wanted?) {
  require floats.are_exact(), club.are_watched_by(watch), evidence.is_true_of(truth, watch)
  claim club.is_too_deep(evidence) == club.decline_is_broken_on(truth.own)
  claim club.is_too_long(evidence) == club.recovery_is_broken_on(truth.own)

  if club.decline is some(limit) and evidence.worst is some(worst) {
    the_worst_decides(worst, truth.own, limit)
  }

  // Nobody waited longer than whoever bought at the longest decline's peak.
  if club.recovery_days is some(days) and evidence.longest is some(longest) {
    the_longest_decides(longest, truth.own, days)
  }
}

// Of those who are still down, whoever bought at its peak bought first.
proof fn the_slump_decides(club: Limits, evidence: Evidence, truth: Rides, watch: Wanted?) {
  require club.are_watched_by(watch), evidence.is_true_of(truth, watch)
  claim club.is_due(evidence) == club.recovery_is_due_in(truth)
}

proof fn the_worst_decides(worst: Episode, ride: Ride, limit: Percent) {
  spec left = loss.left_at(limit)

  require worst.is_in(ride), worst.is_worst_in(ride)

  claim ride.keeps_at_least(loss.million, left)
    == (worst.loss.after() * loss.million >= left * worst.loss.before())

  rides.the_worst_decides(
    ride,
    ride.row_of(worst.peak),
    ride.row_of(worst.trough),
    loss.million,
    left,
  )
}

proof fn the_longest_decides(longest: Episode, ride: Ride, days: Size) {
  require episodes.is_longest(longest, ride, days)
  claim ride.waits_at_most(days) == (longest.least_days_to_recover() <= days)

  // Whoever bought at its peak had to wait just that long.
  (peak, down) = (ride.row_of(longest.peak), ride.row_of(longest.last) - Int(longest.has_recovered))
  prove ride.is_still_down(peak, down)
    and ride.least_wait(peak, down) == longest.least_days_to_recover()
}
