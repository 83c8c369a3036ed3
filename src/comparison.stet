// Measures funds over the dates that they share with each other and the benchmark, and ranks them.
import parallel
import time { Date, DayNumber }
import ./calendar { Input, Period, Screen }
import ./dates { Calendar }
import ./limits { Limits }
import ./loss { Loss }
import ./risk { Fund, Risk }
import ./summary { Stretch }

pub table Measure | title: Str {
  decline         | "worst decline"
  volatility      | "volatility"
  beta            | "the size of beta"
}

pub type DeclineCount = u32 where it >= 1

pub data Request {
  ranked_by: Measure = :decline,
  club_limits: Limits = Limits {},
  decline_count: DeclineCount = 1,
}

// A period, and the rows of the shared dates that are in it.
pub data Span { period: Period, rows: Stretch, first: Date, last: Date }

// How a fund or the benchmark did in one period. `left_out` counts its prices there that went
// unused, since another file had none on that date.
pub data Outcome { risk: Risk, left_out: Int }

// `outcomes` has one for each period.
pub data Entry { name: Text, outcomes: List<Outcome>, is_within_limits: Bool }

// The first entry is the benchmark's.
pub data Comparison { request: Request, spans: List<Span>, entries: List<Entry> }

pub fn Comparison.is_within_limits(self) -> Bool {
  @entries[1..].all(entry => entry.is_within_limits)
}

pub data TooFewDates { period: Period }

// The fund's returns overflow a float.
pub data Unmeasurable { name: Text }

// A failure is that of the first period which has one.
pub fn compare(screen: Screen, periods: [Period], request: Request) -> Comparison {
  days = screen.shared_days()
  if days.size < 2 { fail TooFewDates { period: Period {} } }

  var spans = List<Span>()
  for period in periods { spans.push(span_of(period, days) else break) }

  // Each fund is measured over every period in turn, while its prices are in the cache.
  benchmark = Fund(screen.inputs[0].prices.history(screen.calendar.days), days)
  entries = parallel.map(
    screen.inputs,
    input => measure(input, screen.calendar, days, benchmark.returns, spans, request),
  )
  if entries.min_by(entry => entry.outcomes.size) is some(entry)
      and entry.outcomes.size < spans.size {
    fail Unmeasurable { name: entry.name }
  }

  if periods.get(spans.size) is some(period) { fail TooFewDates { period } }
  Comparison { request, spans, entries }
}

fn span_of(period: Period, days: [DayNumber]) -> Span? {
  rows = try period.rows(days)
  if rows.size() < 2 { return none }
  Span {
    period,
    rows,
    first: Date.from_day_number(days[rows.start]),
    last: Date.from_day_number(days[rows.end - 1]),
  }
}

// The outcomes stop short at a period in which the fund can't be measured.
fn measure(
  input: Input,
  benchmark: Calendar,
  days: [DayNumber],
  market: [F64],
  spans: [Span],
  request: Request,
) -> Entry {
  own_days = input.prices.dates.days(benchmark)
  fund = Fund(input.prices.history(own_days), days)
  var entry = Entry { name: input.name, outcomes: [], is_within_limits: true }
  entry.outcomes.reserve_exact(spans.size)
  for span in spans {
    risk = fund.measure(market, span.rows, request.decline_count) else break
    own = span.period.rows(own_days) else panic("every input has the shared dates")
    if entry.is_within_limits {
      entry.is_within_limits = request.club_limits.check(risk).is_empty()
    }

    entry.outcomes.push(Outcome { risk, left_out: own.size() - span.rows.size() })
  }

  entry
}

// `fund` is an index of the entries. Funds that tie have the same rank.
pub data Standing { rank: Int, fund: Size }

// Ranks the funds in one period, the smoothest ride first.
pub fn Comparison.standings(self, period: Size) -> List<Standing> {
  scores = @entries.map(entry => score(entry.outcomes[period].risk, @request.ranked_by))
  var all = List.filled_by(scores.size - 1, at => Standing { rank: 1, fund: at + 1 })
  all.sort_with((a, b) => scores[a.fund].is_smoother(scores[b.fund]))
  for at in 1..all.size {
    is_behind = scores[all[at - 1].fund].is_smoother(scores[all[at].fund])
    all[at].rank = if is_behind { at + 1 } else { all[at - 1].rank }
  }

  all
}

// What a fund is ranked by. A figure that's missing for one fund is missing for all, so they tie.
type Score = worst(Loss) | figure(F64) | missing

fn score(risk: Risk, ranked_by: Measure) -> Score {
  match ranked_by {
    :decline => :worst(risk.worst_loss())
    :volatility => if risk.volatility is some(figure) { :figure(figure) } else { :missing }
    :beta => if risk.beta is some(figure) { :figure(figure.abs()) } else { :missing }
  }
}

inline fn Score.is_smoother(self, other: Score) -> Bool {
  if self is :worst(ours) and other is :worst(theirs) { return ours.is_smaller(theirs) }
  self is :figure(ours) and other is :figure(theirs) and ours < theirs
}
