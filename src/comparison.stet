// Measures funds over the dates that they share with each other and the benchmark, and ranks them.
import parallel
import time { DayNumber }
import ./calendar { Alignment, Input, Period, Screen, Span }
import ./limits { Limits }
import ./loss { Loss }
import ./risk { Fund, Risk }

pub table Measure | title: Str {
  decline         | "worst decline"
  volatility      | "volatility"
  beta            | "the size of beta"
}

pub type DeclineCount = u32 where it >= 1

pub data Request {
  ranked_by: Measure = :decline,
  club_limits: Limits = Limits {},
  decline_count: DeclineCount = 1,
}

// How a fund or the benchmark did in one period. `left_out` counts its prices there that went
// unused, since another file had none on that date.
pub data Outcome { risk: Risk, left_out: Int }

// `outcomes` has one for each period.
pub data Entry { name: Text, outcomes: List<Outcome>, is_within_limits: Bool }

// The first entry is the benchmark's.
pub data Comparison { request: Request, spans: List<Span>, entries: List<Entry> }

pub fn Comparison.is_within_limits(self) -> Bool {
  @entries[1..].all(entry => entry.is_within_limits)
}

pub data TooFewDates { period: Period }

// The fund's returns overflow a float.
pub data Unmeasurable { name: Text }

// A failure is that of the first period which has one.
pub fn compare(screen: Screen, periods: [Period], request: Request) -> Comparison {
  days = screen.shared_days()
  if days.size < 2 { fail TooFewDates { period: Period {} } }

  var spans = List<Span>()
  for period in periods { spans.push(Span(period, days) else break) }

  // Most files have the benchmark's dates, and so line up as it does.
  usual = Alignment(screen.calendar.days, days, spans)
  benchmark = Fund(screen.inputs[0].prices, usual, days, breach: none)
  job = Job { shared_days: days, market: benchmark.returns, spans, request }

  // Each fund is measured over every period in turn, while its prices are in the cache.
  entries = parallel.map(screen.inputs, input => {
    if input.prices.dates.are_same_as(screen.calendar) { return job.measure(input, usual) }
    own_days = input.prices.dates.days(screen.calendar)
    job.measure(input, Alignment(own_days, days, spans))
  })

  if entries.min_by(entry => entry.outcomes.size) is some(entry)
      and entry.outcomes.size < spans.size {
    fail Unmeasurable { name: entry.name }
  }

  if periods.get(spans.size) is some(period) { fail TooFewDates { period } }
  Comparison { request, spans, entries }
}

// `market` is the benchmark's returns.
type Job { shared_days: [DayNumber], market: [F64], spans: [Span], request: Request }

// The outcomes stop short at a period in which the fund can't be measured.
fn Job.measure(self, input: Input, own: Alignment) -> Entry {
  club = @request.club_limits
  fund = Fund(input.prices, own, @shared_days, club.breach())
  var entry = Entry { name: input.name, outcomes: [], is_within_limits: true }
  entry.outcomes.reserve_exact(@spans.size)
  for at, span in @spans {
    risk =
      fund.measure(@market, at, span.rows, @request.decline_count, club.recovery_days) else break
    if entry.is_within_limits { entry.is_within_limits = club.check(risk).is_empty() }
    entry.outcomes.push(Outcome { risk, left_out: own.spans[at].left_out })
  }

  entry
}

// `fund` is an index of the entries. Funds that tie have the same rank.
pub data Standing { rank: Int, fund: Size }

// Ranks the funds in one period, the smoothest ride first.
pub fn Comparison.standings(self, period: Size) -> List<Standing> {
  scores = @entries.map(entry => score(entry.outcomes[period].risk, @request.ranked_by))
  var all = List.filled_by(scores.size - 1, at => Standing { rank: 1, fund: at + 1 })
  all.sort_with((a, b) => scores[a.fund].is_smoother(scores[b.fund]))
  for at in 1..all.size {
    is_behind = scores[all[at - 1].fund].is_smoother(scores[all[at].fund])
    all[at].rank = if is_behind { at + 1 } else { all[at - 1].rank }
  }

  all
}

// What a fund is ranked by. A figure that's missing for one fund is missing for all, so they tie.
type Score = worst(Loss) | figure(F64) | missing

fn score(risk: Risk, ranked_by: Measure) -> Score {
  match ranked_by {
    :decline => :worst(risk.worst_loss())
    :volatility => if risk.volatility is some(figure) { :figure(figure) } else { :missing }
    :beta => if risk.beta is some(figure) { :figure(figure.abs()) } else { :missing }
  }
}

inline fn Score.is_smoother(self, other: Score) -> Bool {
  if self is :worst(ours) and other is :worst(theirs) { return ours.is_smaller(theirs) }
  self is :figure(ours) and other is :figure(theirs) and ours < theirs
}
