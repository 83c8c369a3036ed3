// Checks a fund against the club's risk limits. A figure that's exactly at its limit is within it.
import ./episodes { Episode }
import ./floats
import ./loss { Move, Percent }
import ./risk { Risk }
import ./search { Wanted }

pub type Beta = Decimal(4) where it >= 0

pub data Limits {
  volatility: Percent? = none,
  beta: Beta? = none,  // in either direction
  decline: Percent? = none,
  recovery_days: Size? = none,  // from the peak of any decline
}

pub type Finding =
  | volatility(figure: F64, limit: Percent)
  | beta(figure: F64, limit: Beta)
  | decline(Episode, limit: Percent)
  | recovery(Episode, limit: Size)
  | no_volatility
  | no_beta

// Asks for the declines that would break a limit, unless none could.
pub fn Limits.breach(self) -> Wanted? {
  claim if result is some(wanted) { wanted.is_sound() }

  proof floats.converts_exactly(0)
  proof floats.converts_exactly(1)
  if @decline is none and @recovery_days is none { return none }
  floor = @decline.map(loss.move_at) else Move { before: 1.0, after: 0.0 }
  Wanted { count: 1, floor, patience: @recovery_days }
}

// Returns nothing only if the fund is known to be within every limit.
pub fn Limits.check(self, fund: Risk) -> List<Finding> {
  var findings = List<Finding>()
  if @volatility is some(limit) {
    match fund.volatility {
      some(figure) => if figure > F64(limit) { findings.push(:volatility(figure, limit)) }
      none => findings.push(:no_volatility)
    }
  }

  if @beta is some(limit) {
    match fund.beta {
      some(figure) => if figure.abs() > F64(limit) { findings.push(:beta(figure, limit)) }
      none => findings.push(:no_beta)
    }
  }

  if @decline is some(limit) and fund.own_worst is some(worst) and worst.loss.exceeds(limit) {
    findings.push(:decline(worst, limit))
  }

  if @recovery_days is some(limit)
      and fund.own_longest is some(longest)
      and longest.least_days_to_recover() > limit {
    findings.push(:recovery(longest, limit))
  }

  findings
}
