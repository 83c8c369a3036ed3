// Chooses the dates over which funds are compared.
import time { Date, DayNumber }
import ./dates { Calendar, Run, is_rising }
import ./prices { Prices }
import ./summary { Stretch }

// A fund or the benchmark, with all of its own dates.
pub data Input { name: Text, prices: Prices }

// The first input is the benchmark, and the calendar has its dates.
pub data Screen { calendar: Calendar, inputs: List<Input> }

// Returns the days on which every one of the inputs has a price.
pub fn Screen.shared_days(self) -> List<DayNumber> {
  // On each of the calendar's rows, how many more inputs have a price than on the row before.
  var changes = List.filled(@calendar.days.size + 1, i32(0))
  for input in @inputs {
    for run in input.prices.dates.runs {
      changes[run.theirs] += 1
      changes[run.theirs + run.size] -= 1
    }
  }

  var shared = List<DayNumber>(), priced = 0
  shared.reserve_exact(@calendar.days.size)
  for row, day in @calendar.days {
    priced += changes[row]
    if priced == @inputs.size { shared.push(day) }
  }

  shared
}

// The dates from `first` through `last`. An end that's missing is open.
pub data Period { first: Date? = none, last: Date? = none }

pub Period is Shown {
  fn text(self) -> Text {
    "{@first.map(date => date.text()) else ""}..{@last.map(date => date.text()) else ""}"
  }
}

pub Period is FromText {
  misfit = "must be FIRST..LAST in order, as in 2020-01-01..2020-12-31"

  fn read(text: Str) -> Period? {
    (from, some(to)) = text.cut_text("..") else return none
    var period = Period {}
    if not from.is_empty() { period.first = try Date.parse(from) }
    if not to.is_empty() { period.last = try Date.parse(to) }
    if period.first is some(first) and period.last is some(last) and last < first { return none }
    period
  }
}

pub spec fn Period.has(self, day: DayNumber) -> Bool {
  not (@first is some(first) and day < first.day_number())
    and not (@last is some(last) and day > last.day_number())
}

// Returns the rows of `days` that are in the period, or none if there aren't any.
pub fn Period.rows(self, days: [DayNumber]) -> Stretch? {
  claim if is_rising(days) {
    every row, day in days {
      @has(day) == (result is some(rows) and rows.start <= row < rows.end)
    }
  }

  start = if @first is some(first) {
    days.partition_point(day => day < first.day_number())
  } else {
    0
  }

  end = if @last is some(last) {
    days.partition_point(day => day <= last.day_number())
  } else {
    days.size
  }

  if start < end { Stretch { start, end } } else { none }
}

// A period, and the rows of the shared dates that are in it.
pub data Span { period: Period, rows: Stretch, first: Date, last: Date }

// Returns none if the period has fewer than two of the shared days.
pub fn Span.new(period: Period, shared_days: [DayNumber]) -> Span? {
  rows = try period.rows(shared_days)
  if rows.size() < 2 { return none }
  Span {
    period,
    rows,
    first: Date.from_day_number(shared_days[rows.start]),
    last: Date.from_day_number(shared_days[rows.end - 1]),
  }
}

// A file's own rows from a span's first date to its last. `left_out` counts its prices in the
// period that go unused, since another file has none on that date.
pub data OwnSpan { rows: Stretch, left_out: Int }

// How a file's days line up with the shared ones. `runs` match its rows with theirs.
pub type Alignment {
  pub readonly days: [DayNumber],
  pub readonly runs: List<Run>,
  pub readonly spans: List<OwnSpan>,
}

pub fn Alignment.new(days: [DayNumber], shared_days: [DayNumber], spans: [Span]) -> Alignment {
  runs = dates.matching_runs(days, shared_days)
  if runs.sum(run => Int(run.size)) != shared_days.size { panic("every file has the shared dates") }
  own_spans = spans.map(span => {
    rows = Period { first: span.first, last: span.last }.rows(days) else panic("it has those dates")
    in_period = span.period.rows(days) else panic("it has those dates")
    OwnSpan { rows, left_out: in_period.size() - span.rows.size() }
  })

  Alignment { days, runs, spans: own_spans }
}
