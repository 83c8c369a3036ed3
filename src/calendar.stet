// Chooses the dates over which funds are compared.
import time { Date, DayNumber }
import ./history { History }
import ./summary { Stretch }

// A fund or the benchmark, with all of its own dates.
pub data Input { name: Text, prices: History }

pub spec fn is_rising(days: [DayNumber]) -> Bool {
  every a in 0..days.size {
    every b in a + 1..days.size { days[a] < days[b] }
  }
}

// Returns the days on which every one of the inputs has a price.
pub fn shared_days(inputs: [Input]) -> List<DayNumber> {
  require inputs.size > 0
  claim every day in result {
    every input in inputs { input.prices.days.has(day) }
  }

  claim if every input in inputs { is_rising(input.prices.days) } {
    every day in inputs[0].prices.days {
      if every input in inputs { input.prices.days.has(day) } { result.has(day) }
    }
  }

  var days = copy inputs[0].prices.days
  for done in 1..inputs.size {
    invariant if every input in inputs { is_rising(input.prices.days) } {
      is_rising(days) and every day in inputs[0].prices.days {
        if every input in inputs { input.prices.days.has(day) } { days.has(day) }
      }
    }

    days = intersection(days, inputs[done].prices.days)
  }

  days
}

fn intersection(ours: [DayNumber], theirs: [DayNumber]) -> List<DayNumber> {
  claim every day in result { ours.has(day) and theirs.has(day) }
  claim if is_rising(ours) and is_rising(theirs) {
    is_rising(result) and every day in ours {
      if theirs.has(day) { result.has(day) }
    }
  }

  var both = List<DayNumber>(), next: Size = 0
  for at, day in ours {
    invariant every kept in both { ours[..at].has(kept) and theirs.has(kept) }
    invariant if is_rising(ours) and is_rising(theirs) {
      is_rising(both)
        and every passed in 0..next { at > 0 and theirs[passed] < ours[at - 1] }
        and every done in 0..at {
          if theirs.has(ours[done]) { both.has(ours[done]) }
        }
    }

    while next < theirs.size and theirs[next] < day { next += 1 }

    if next < theirs.size and theirs[next] == day { both.push(day) }
  }

  both
}

// The dates from `first` through `last`. An end that's missing is open.
pub data Period { first: Date? = none, last: Date? = none }

pub Period is Shown {
  fn text(self) -> Text {
    "{@first.map(date => date.text()) else ""}..{@last.map(date => date.text()) else ""}"
  }
}

pub Period is FromText {
  misfit = "must be FIRST..LAST in order, as in 2020-01-01..2020-12-31"

  fn read(text: Str) -> Period? {
    (from, some(to)) = text.cut_text("..") else return none
    var period = Period {}
    if not from.is_empty() { period.first = try Date.parse(from) }
    if not to.is_empty() { period.last = try Date.parse(to) }
    if period.first is some(first) and period.last is some(last) and last < first { return none }
    period
  }
}

pub spec fn Period.has(self, day: DayNumber) -> Bool {
  not (@first is some(first) and day < first.day_number())
    and not (@last is some(last) and day > last.day_number())
}

// Returns the rows of `days` that are in the period, or none if there aren't any.
pub fn Period.rows(self, days: [DayNumber]) -> Stretch? {
  claim if is_rising(days) {
    every row, day in days {
      @has(day) == (result is some(rows) and rows.start <= row < rows.end)
    }
  }

  start = if @first is some(first) {
    days.partition_point(day => day < first.day_number())
  } else {
    0
  }

  end = if @last is some(last) {
    days.partition_point(day => day <= last.day_number())
  } else {
    days.size
  }

  if start < end { Stretch { start, end } } else { none }
}
