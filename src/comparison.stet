// Measures funds over the dates that they share with each other and the benchmark, and ranks them.
import parallel
import time { Date }
import ./calendar { Input, Period }
import ./limits { Finding, Limits }
import ./risk { Fund, Risk }

pub table Measure | title: Str {
  decline         | "worst decline"
  volatility      | "volatility"
  beta            | "the size of beta"
}

pub type DeclineCount = u32 where it >= 1

pub data Request {
  ranked_by: Measure = :decline,
  club_limits: Limits = Limits {},
  decline_count: DeclineCount = 1,
}

// Funds that tie have the same rank.
pub data Standing { rank: Int, risk: Risk, findings: List<Finding> }

// How many of an input's prices in the period went unused, since another had none on that date.
pub data LeftOut { name: Text, count: Int }

pub data Comparison {
  request: Request,
  first: Date,
  last: Date,
  date_count: Int,
  standings: List<Standing>,  // the smoothest ride first
  benchmark: Risk,
  left_out: List<LeftOut>,
}

pub fn Comparison.is_within_limits(self) -> Bool {
  @standings.all(standing => standing.findings.is_empty())
}

pub data TooFewDates { period: Period }

// The first input is the benchmark. Returns a comparison for each period.
pub fn compare(inputs: [Input], periods: [Period], request: Request) -> List<Comparison> {
  days = calendar.shared_days(inputs)
  if days.size < 2 { fail TooFewDates { period: Period {} } }

  funds = parallel.map(inputs, input => Fund(input.name, input.prices, days))
  periods.map(period => {
    rows = period.rows(days) else fail TooFewDates { period }
    if rows.size() < 2 { fail TooFewDates { period } }

    var risks = funds.map(fund => fund.measure(funds[0], rows, request.decline_count - 1))
    benchmark = risks.remove(0)
    Comparison {
      request,
      first: Date.from_day_number(days[rows.start]),
      last: Date.from_day_number(days[rows.end - 1]),
      date_count: rows.size(),
      standings: rank(risks, request.ranked_by, request.club_limits),
      benchmark,
      left_out: inputs.filter_map(input => left_out(input, period, rows.size())),
    }
  })
}

fn left_out(input: Input, period: Period, used: Int) -> LeftOut? {
  own = period.rows(input.prices.days) else panic("every input has the shared dates")
  if own.size() > used { LeftOut { name: input.name, count: own.size() - used } } else { none }
}

fn rank(take risks: List<Risk>, measure: Measure, club_limits: Limits) -> List<Standing> {
  risks.sort_with((a, b) => is_smoother(a, b, measure))
  var standings = List<Standing>(), place = 1
  for risk in take risks {
    if standings.last() is some(above) and is_smoother(above.risk, risk, measure) {
      place = standings.size + 1
    }

    standings.push(Standing { rank: place, findings: club_limits.check(risk), risk })
  }

  standings
}

// A figure that's missing for one fund is missing for all of them, so they tie.
fn is_smoother(a: Risk, b: Risk, measure: Measure) -> Bool {
  match measure {
    :decline => a.worst_loss().is_smaller(b.worst_loss())
    :volatility => a.volatility is some(ours) and b.volatility is some(theirs) and ours < theirs
    :beta => a.beta is some(ours) and b.beta is some(theirs) and ours.abs() < theirs.abs()
  }
}
