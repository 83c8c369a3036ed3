// Chooses the dates over which funds are compared.
import time { Date, DayNumber }
import ./dates { Calendar }
import ./prices { Prices }
import ./summary { Stretch }

// A fund or the benchmark, with all of its own dates.
pub data Input { name: Text, prices: Prices }

// The first input is the benchmark, and the calendar has its dates.
pub data Screen { calendar: Calendar, inputs: List<Input> }

pub spec fn is_rising(days: [DayNumber]) -> Bool {
  every a in 0..days.size {
    every b in a + 1..days.size { days[a] < days[b] }
  }
}

// Returns the days on which every one of the inputs has a price.
pub fn Screen.shared_days(self) -> List<DayNumber> {
  // On each of the calendar's rows, how many more inputs have a price than on the row before.
  var changes = List.filled(@calendar.days.size + 1, i32(0))
  for input in @inputs {
    for run in input.prices.dates.runs {
      changes[run.theirs] += 1
      changes[run.theirs + run.size] -= 1
    }
  }

  var shared = List<DayNumber>(), priced = 0
  shared.reserve_exact(@calendar.days.size)
  for row, day in @calendar.days {
    priced += changes[row]
    if priced == @inputs.size { shared.push(day) }
  }

  shared
}

// The dates from `first` through `last`. An end that's missing is open.
pub data Period { first: Date? = none, last: Date? = none }

pub Period is Shown {
  fn text(self) -> Text {
    "{@first.map(date => date.text()) else ""}..{@last.map(date => date.text()) else ""}"
  }
}

pub Period is FromText {
  misfit = "must be FIRST..LAST in order, as in 2020-01-01..2020-12-31"

  fn read(text: Str) -> Period? {
    (from, some(to)) = text.cut_text("..") else return none
    var period = Period {}
    if not from.is_empty() { period.first = try Date.parse(from) }
    if not to.is_empty() { period.last = try Date.parse(to) }
    if period.first is some(first) and period.last is some(last) and last < first { return none }
    period
  }
}

pub spec fn Period.has(self, day: DayNumber) -> Bool {
  not (@first is some(first) and day < first.day_number())
    and not (@last is some(last) and day > last.day_number())
}

// Returns the rows of `days` that are in the period, or none if there aren't any.
pub fn Period.rows(self, days: [DayNumber]) -> Stretch? {
  claim if is_rising(days) {
    every row, day in days {
      @has(day) == (result is some(rows) and rows.start <= row < rows.end)
    }
  }

  start = if @first is some(first) {
    days.partition_point(day => day < first.day_number())
  } else {
    0
  }

  end = if @last is some(last) {
    days.partition_point(day => day <= last.day_number())
  } else {
    days.size
  }

  if start < end { Stretch { start, end } } else { none }
}
