// Measures funds over the dates that they share with each other and the benchmark, and ranks them.
part ranking, lemmas/judging

import time { Date, DayNumber }
import ./calendar { Alignment, Input, Period, Screen, Span }
import ./columns { Basis }
import ./earnings { Earnings }
import ./figures { Figures, Overflow }
import ./floats
import ./funds { Fund }
import ./holdings { Holding }
import ./limits { Limits }
import ./loss { Loss }
import ./prices { Prices }
import ./rides { Ride }
import ./risk { Risks }
import ./tracks { Track }

pub table Measure | title: Str {
  decline         | "worst decline"
  volatility      | "volatility"
  beta            | "the size of beta"
}

pub type DeclineCount = u32 where it >= 1

pub data Request {
  basis: Basis = :price,
  ranked_by: Measure = :decline,
  club_limits: Limits = Limits {},
  decline_count: DeclineCount = 1,
}

// A fund or the benchmark. For each period, `left_out` counts its prices that went unused, since
// another file had none on that date.
pub data Entry {
  name: Text,
  gives_dividends: Bool,
  risks: Risks,
  earnings: List<Earnings>?,  // for each period, if it's a total return
  left_out: List<u32>,
  is_within_limits: Bool,
  holding: ProofOnly<Holding>,
}

spec fn Entry.is_judged_by(self, club: Limits) -> Bool {
  club.are_watched_by(@risks.watch)
    and (not floats.are_exact()
      or @is_within_limits
        == every period in 0..@risks.truths.size { club.are_all_kept_by(@risks, period) })
}

// Whether it was measured from this file's prices, in each of these spans of the shared days.
spec fn Entry.is_of(self, input: Input, days: [DayNumber], spans: [Span]) -> Bool {
  @name == input.name
    and (not floats.are_exact() or input.prices.give(@holding.worth))
    and @risks.truths.size == spans.size
    and every period, truth in @risks.truths {
      @holding.has(truth, input.prices.dates.all, days, spans[period])
    }
}

// The first entry is the benchmark's.
pub type Comparison {
  pub readonly request: Request,
  pub readonly spans: List<Span>,
  pub readonly entries: List<Entry>,
  shared_days: ProofOnly<List<DayNumber>>,
}
  claim every entry in @entries {
    entry.risks.truths.size == @spans.size and entry.is_judged_by(@request.club_limits)
  }

pub fn Comparison.is_within_limits(self) -> Bool {
  // Rule 6, for the exit code.
  claim if floats.are_exact() {
    result == every fund in 1..@entries.size {
      every period in 0..@spans.size {
        @request.club_limits.are_all_kept_by(@entries[fund].risks, period)
      }
    }
  }

  @entries[1..].all(entry => entry.is_within_limits)
}

// This names the files that are likeliest to be in the way, each with its first or last date.
pub data TooFewDates { period: Period, latest_start: (Text, Date), earliest_end: (Text, Date) }

fn TooFewDates.new(period: Period, screen: Screen) -> TooFewDates {
  extents = screen.inputs.map(input => {
    days = input.prices.dates.days(screen.calendar)
    (input.name[..], days[0], days[days.size - 1])
  })

  (latest, start, _) = extents.max_by(extent => extent.1) else panic("there's a benchmark")
  (earliest, _, end) = extents.min_by(extent => extent.2) else panic("there's a benchmark")
  TooFewDates {
    period,
    latest_start: (latest, Date.from_day_number(start)),
    earliest_end: (earliest, Date.from_day_number(end)),
  }
}

// A failure is that of the first period which has one.
pub fn compare(take screen: Screen, periods: [Period], request: Request) -> Comparison {
  proved require screen.is_on_one_calendar()

  // Rule 4: each period is measured over just those of its dates that every file has.
  claim if succeeds {
    (old screen).shares(result.shared_days) and result.request == request
  }

  claim if succeeds {
    result.spans.size == periods.size and every at, span in result.spans {
      span.period == periods[at] and span.is_of(result.shared_days)
    }
  }

  // Rule 6: a deadline is held against the benchmark's last price in the period.
  claim if succeeds {
    every span in result.spans {
      span.period.ends_on(span.benchmark_last, (old screen).calendar.days)
    }
  }

  // Each file has an entry, which tells of its own prices.
  claim if succeeds {
    result.entries.size == (old screen).inputs.size and every at, entry in result.entries {
      entry.is_of((old screen).inputs[at], result.shared_days, result.spans)
    }
  }

  days = screen.shared_days()
  if days.size < 2 { fail TooFewDates(Period {}, screen) }

  var spans = List<Span>()
  for period in periods { spans.push(Span(period, days, screen.calendar) else break) }
  too_few = periods.get(spans.size).map(period => TooFewDates(period, screen))

  // The periods before one with too few dates are still measured, since they may overflow.
  entries = measure_all(screen, days, spans, request)
  if too_few is some(failure) { fail failure }
  Comparison { request, spans, entries, shared_days: proof_only(days) }
}

type Progress = waiting(Input) | under_way | done(Entry) | overflowed(List<Overflow>)

fn Progress.overflows(self) -> [Overflow] {
  if self is :overflowed(found) { found } else { [] }
}

// Each fund is measured over every period in turn, while its prices are in the cache. They're then
// dropped, so that later funds' results can have their memory.
fn measure_all(
  take screen: Screen,
  days: [DayNumber],
  spans: [Span],
  request: Request,
) -> List<Entry> {
  proved require screen.is_on_one_calendar(), screen.shares(days)
  proved require every span in spans { span.is_of(days) }
  claim if succeeds {
    result.size == (old screen).inputs.size and every at, entry in result {
      entry.is_of((old screen).inputs[at], days, spans) and entry.is_judged_by(request.club_limits)
    }
  }

  Screen { calendar: benchmark, inputs } = take screen

  // Most files have the benchmark's dates, and so line up as it does.
  usual = Alignment(benchmark.days, days, spans)
  job = Job(inputs[0], usual, request)

  var funds = List<Progress>()
  spec given = inputs
  for at, input in take inputs {
    invariant funds.size == at
    invariant every done, fund in funds {
      fund is :waiting(waiting) and identical(waiting, given[done])
    }

    funds.push(:waiting(input))
  }

  funds.parallel_each((at, edit fund) => {
    :waiting(input) = replace(edit fund, :under_way) else panic("each fund is measured once")
    if input.prices.dates.are_same_as(benchmark) {
      fund = job.measure(input, usual, is_benchmark: at == 0)
    } else {
      own_days = input.prices.dates.days(benchmark)
      fund = job.measure(input, Alignment(own_days, days, spans), is_benchmark: at == 0)
    }
  })

  // A tie within a period goes to the first entry, and then to the first of its steps.
  overflows = funds.flat_map(fund => fund.overflows().list())
  if overflows.min_by(overflow => overflow.period) is some(earliest) { fail earliest }

  var entries = List<Entry>()
  spec measured = funds
  prove every at, fund in measured {
    if fund is :done(entry) {
      entry.is_of(given[at], days, spans) and entry.is_judged_by(request.club_limits)
    }
  }

  for fund in take funds {
    :done(entry) = take fund else panic("every fund was measured")
    entries.push(entry)
  }

  entries
}

type Job {
  market: List<F64>,  // the benchmark's returns between the shared dates
  benchmark: Track?,  // if beta has a limit
  periods: List<Period>,
  request: Request,
}

fn Job.new(benchmark: Input, alignment: Alignment, request: Request) -> Job {
  from alignment
  proved require alignment.days == benchmark.prices.dates.all
  claim result.request == request

  Job {
    market: Fund(benchmark, alignment, watch: none).into_returns().changes,
    benchmark: request.club_limits.beta.map(_ => Track(benchmark, alignment.days)),
    periods: alignment.spans.map(span => span.period),
    request,
  }
}

fn Job.judged_figures(self, input: Input, days: [DayNumber]) -> List<Figures> {
  proved require days == input.prices.dates.all

  wants_volatility = @request.club_limits.volatility is not none
  if not wants_volatility and @benchmark is none { return [] }
  Track(input, days).figures(@periods, wants_volatility, @benchmark)
}

// This takes three steps, each over all the periods. One that overflows doesn't stop the next,
// which may overflow in an earlier period.
fn Job.measure(self, input: Input, alignment: Alignment, is_benchmark: Bool) -> Progress {
  proved require alignment.days == input.prices.dates.all
  claim if result is :done(entry) {
    entry.is_of(input, alignment.shared_days, alignment.spans)
      and entry.is_judged_by(@request.club_limits)
  }

  var overflows = List<Overflow>(), judged = List<Figures>(), earned: List<Earnings>? = none
  if not is_benchmark {
    { judged = @judged_figures(input, alignment.days) } catch overflow { overflows.push(overflow) }
  }

  club = @request.club_limits
  fund = Fund(input, alignment, club.watch())
  if @request.basis is :total_return {
    { earned = earnings.by_period(fund) } catch overflow { overflows.push(overflow) }
  }

  risks = Risks(fund, @market, @request.decline_count, judged) catch overflow {
    return :overflowed(overflows + [overflow])
  }

  if not overflows.is_empty() { return :overflowed(overflows) }
  :done(Entry {
    name: input.name,
    gives_dividends: input.prices.gives_dividends,
    is_within_limits: not alignment.spans.size.any_below(
      period => not club.findings(risks, period).is_empty()
    ),
    risks,
    earnings: earned,
    left_out: alignment.own_spans.map(span => u32(span.left_out)),
    holding: fund.holding,
  })
}
