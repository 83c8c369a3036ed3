// Chooses the dates over which funds are compared.
import time { Date, DayNumber }
import ./dates { Calendar, Dates, Run, is_rising }
import ./prices { Prices }
import ./summary { Stretch }

// A fund or the benchmark, with all of its own dates.
pub data Input { name: Text, prices: Prices }

// The first input is the benchmark, and the calendar has its dates.
pub data Screen { calendar: Calendar, inputs: List<Input> }

pub spec fn Input.has(self, day: DayNumber) -> Bool { @prices.dates.all.has(day) }

// Whether the calendar has the first input's dates, and each one's were read against it.
pub spec fn are_on(inputs: [Input], calendar: Calendar) -> Bool {
  inputs.size > 0
    and inputs[0].prices.dates.all == calendar.days
    and every input in inputs { input.prices.dates.calendar_days == calendar.days }
}

pub spec fn Screen.is_on_one_calendar(self) -> Bool { are_on(@inputs, @calendar) }

// Rule 4: these are just the days on which every input has a price, in order.
pub spec fn Screen.shares(self, days: [DayNumber]) -> Bool {
  is_rising(days) and every day: DayNumber {
    days.has(day) == every input in @inputs { input.has(day) }
  }
}

pub fn Screen.shared_days(self) -> List<DayNumber> {
  proved require @is_on_one_calendar()
  claim @shares(result)

  // On each of the calendar's rows, how many more inputs have a price than on the row before.
  var changes = List.filled(@calendar.days.size + 1, i32(0))
  for at, input in @inputs {
    invariant every row, day in @calendar.days {
      changes[..row + 1].sum() == count_with(@inputs, at, day)
    }

    count_dates(edit changes, input.prices.dates)
  }

  var shared = List<DayNumber>(), priced = 0
  shared.reserve_exact(@calendar.days.size)
  for row, day in @calendar.days {
    invariant priced == changes[..row].sum() and is_rising(shared)
    invariant every kept in shared {
      count_with(@inputs, @inputs.size, kept) == @inputs.size
        and row > 0
        and kept <= @calendar.days[row - 1]
    }

    invariant every done in 0..row {
      count_with(@inputs, @inputs.size, @calendar.days[done]) < @inputs.size
        or shared.has(@calendar.days[done])
    }

    priced += changes[row]
    if priced == @inputs.size { shared.push(day) }
  }

  shared
}

// How many of the first `count` inputs have a price on this day.
spec fn count_with(inputs: [Input], count: Int, day: DayNumber) -> Int {
  require 0 <= count <= inputs.size
  claim 0 <= result <= count
  claim (result == count) == every at in 0..count { inputs[at].has(day) }

  if count == 0 {
    0
  } else {
    count_with(inputs, count - 1, day) + Int(inputs[count - 1].has(day))
  }
}

// Adds 1 to the running total on each of the calendar's days that the file has.
fn count_dates(edit changes: [i32], file: Dates) {
  proved require changes.size > file.calendar_days.size
  claim every row, day in file.calendar_days {
    changes[..row + 1].sum() == (old changes)[..row + 1].sum() + Int(file.all.has(day))
  }

  for at, run in file.runs {
    invariant every row in 0..file.calendar_days.size {
      is_counted = any done in 0..at { file.runs[done].has_theirs(row) }
      changes[..row + 1].sum() == (old changes)[..row + 1].sum() + Int(is_counted)
    }

    changes[run.theirs] += 1
    changes[run.theirs + run.size] -= 1
  }
}

// The dates from `first` through `last`. An end that's missing is open.
pub data Period { first: Date? = none, last: Date? = none }

pub Period is Shown {
  fn text(self) -> Text {
    "{@first.map(date => date.text()) else ""}..{@last.map(date => date.text()) else ""}"
  }
}

pub Period is FromText {
  misfit = "must be FIRST..LAST in order, as in 2020-01-01..2020-12-31"

  fn read(text: Str) -> Period? {
    (from, some(to)) = text.cut_text("..") else return none
    var period = Period {}
    if not from.is_empty() { period.first = try Date.parse(from) }
    if not to.is_empty() { period.last = try Date.parse(to) }
    if period.first is some(first) and period.last is some(last) and last < first { return none }
    period
  }
}

pub spec fn Period.has(self, day: DayNumber) -> Bool {
  not (@first is some(first) and day < first.day_number())
    and not (@last is some(last) and day > last.day_number())
}

// Returns the rows of `days` that are in the period, or none if there aren't any.
pub fn Period.rows(self, days: [DayNumber]) -> Stretch? {
  proved require is_rising(days)
  claim every row, day in days {
    @has(day) == (result is some(rows) and rows.start <= row < rows.end)
  }

  claim if result is some(rows) { rows.end <= days.size }

  start = if @first is some(first) {
    days.partition_point(day => day < first.day_number())
  } else {
    0
  }

  end = if @last is some(last) {
    days.partition_point(day => day <= last.day_number())
  } else {
    days.size
  }

  if start < end { Stretch { start, end } } else { none }
}

// A period, and the rows of the shared dates that are in it. `benchmark_last` is the day of the
// benchmark's last price in the period, which may be after those.
pub data Span { period: Period, rows: Stretch, first: Date, last: Date, benchmark_last: DayNumber }

pub spec fn Period.ends_on(self, last: DayNumber, days: [DayNumber]) -> Bool {
  @has(last) and days.has(last) and every day in days { not @has(day) or day <= last }
}

pub spec fn Span.is_of(self, days: [DayNumber]) -> Bool {
  @rows.start + 2 <= @rows.end <= days.size
    and @first.day_number() == days[@rows.start]
    and @last.day_number() == days[@rows.end - 1]
    and every row, day in days { @period.has(day) == (@rows.start <= row < @rows.end) }
}

// Returns none if the period has fewer than two of the shared days.
pub fn Span.new(period: Period, shared_days: [DayNumber], benchmark: Calendar) -> Span? {
  proved require is_rising(shared_days)
  claim if result is some(span) { period.ends_on(span.benchmark_last, benchmark.days) }
  claim if result is some(span) {
    span.period == period and span.is_of(shared_days)
  } else {
    every a in 0..shared_days.size {
      every b in 0..a {
        not (period.has(shared_days[a]) and period.has(shared_days[b]))
      }
    }
  }

  rows = try period.rows(shared_days)
  if rows.size() < 2 { return none }
  benchmark_rows = period.rows(benchmark.days) else panic("it has the shared dates")
  Span {
    period,
    rows,
    first: Date.from_day_number(shared_days[rows.start]),
    last: Date.from_day_number(shared_days[rows.end - 1]),
    benchmark_last: benchmark.days[benchmark_rows.end - 1],
  }
}

// A file's own rows in a span's period, which the decline and recovery limits judge. `left_out`
// counts those that aren't ranked, since another file has no price on that date.
pub data OwnSpan { rows: Stretch, left_out: Int }

pub spec fn OwnSpan.is_of(self, span: Span, days: [DayNumber]) -> Bool {
  @rows.end <= days.size
    and every row, day in days { span.period.has(day) == (@rows.start <= row < @rows.end) }
}

fn OwnSpan.new(span: Span, days: [DayNumber]) -> OwnSpan {
  proved require is_rising(days)
  claim result.is_of(span, days)

  rows = span.period.rows(days) else panic("it has those dates")
  OwnSpan { rows, left_out: rows.size() - span.rows.size() }
}

// How a file's days line up with the shared ones. `runs` match its rows with theirs.
pub type Alignment {
  pub readonly days: [DayNumber],
  pub readonly shared_days: [DayNumber],
  runs: List<Run>,
  pub readonly spans: [Span],
  pub readonly own_spans: List<OwnSpan>,
}
  claim is_rising(@days) and is_rising(@shared_days) and dates.are_runs(@runs, @days, @shared_days)
  claim every row in 0..@shared_days.size {
    any run in @runs { run.has_theirs(row) }
  }
  claim @days.size > @shared_days.size or @days == @shared_days
  claim @own_spans.size == @spans.size
  claim every at, span in @spans {
    span.is_of(@shared_days) and @own_spans[at].is_of(span, @days)
  }

pub fn Alignment.new(days: [DayNumber], shared_days: [DayNumber], spans: [Span]) -> Alignment {
  proved require is_rising(days), is_rising(shared_days), every day in shared_days { days.has(day) }
  proved require every span in spans { span.is_of(shared_days) }
  claim result.days == days and result.shared_days == shared_days and result.spans == spans

  proof if days.size <= shared_days.size { no_room_for_others(days, shared_days) }
  runs = dates.matching_runs(days, shared_days)
  if runs.sum(run => Int(run.size)) != shared_days.size { panic("every file has the shared dates") }
  Alignment { days, shared_days, runs, spans, own_spans: spans.map(span => OwnSpan(span, days)) }
}

proof fn no_room_for_others(days: [DayNumber], shared: [DayNumber]) {
  require is_rising(days), is_rising(shared), every day in shared { days.has(day) }
  require days.size <= shared.size
  claim days == shared

  prove every at in 0..shared.size { dates.row_of(days, shared[at]) >= at }
  prove every back in 0..shared.size {
    dates.row_of(days, shared[shared.size - 1 - back]) < days.size - back
  }
}

// Drops the values of the days that aren't shared. Each of the others stays with its date.
pub fn Alignment.keep_shared(self, edit values: List<F64>) {
  proved require values.size == @days.size
  claim values.size == @shared_days.size
  claim every at, day in @shared_days {
    @days.has(day) and identical(values[at], (old values)[dates.row_of(@days, day)])
  }

  spec var ours = 0
  spec var theirs = 0
  for at, run in @runs {
    invariant values.size == @days.size
      and 0 <= theirs <= ours <= values.size
      and theirs <= @shared_days.size
    invariant every done in 0..at { @runs[done].theirs + @runs[done].size <= theirs }
    invariant every next in at..@runs.size {
      @runs[next].ours >= ours and @runs[next].theirs >= theirs
    }

    invariant every row in ours..values.size { identical(values[row], (old values)[row]) }
    invariant every row in 0..theirs {
      @days.has(@shared_days[row])
        and identical(values[row], (old values)[dates.row_of(@days, @shared_days[row])])
    }

    if run.ours > run.theirs { values.copy_items(run.ours, run.theirs, run.size) }
    spec ours = run.ours + run.size
    spec theirs = run.theirs + run.size
  }

  values.truncate(@shared_days.size)
}
