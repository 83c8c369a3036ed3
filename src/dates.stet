// A file's dates, kept as how they differ from the benchmark's. Most files differ little, so a
// date's text is only read as a date if the benchmark doesn't have the same text.
import time { Date, DayNumber }

// The eight bytes YYYYMMDD, the first in the top byte, so that real dates' keys sort as they do.
// A key may hold any bytes.
pub type Key = u64

pub fn key_of(day: DayNumber) -> Key {
  date = Date.from_day_number(day)
  (two_digits(date.year / 100) << 48)
    | (two_digits(date.year % 100) << 32)
    | (two_digits(date.month) << 16)
    | two_digits(date.day)
}

fn two_digits(n: Int) -> u64 { u64(0x3030 + n / 10 * 0x100 + n % 10) }

fn day_of(key: Key) -> DayNumber? {
  b = key.be_bytes()
  Date.parse([b[0], b[1], b[2], b[3], '-', b[4], b[5], '-', b[6], b[7]])?.day_number()
}

// Returns none unless the row's key is a real date's, and is in order with both its neighbors.
fn checked_day(keys: [Key], row: Size) -> DayNumber? {
  if keys.get(row - 1) is some(before) and before >= keys[row] { return none }
  if keys.get(row + 1) is some(after) and after <= keys[row] { return none }
  day_of(keys[row])
}

// The benchmark's dates.
pub type Calendar { keys: List<Key>, pub readonly days: List<DayNumber> }

// Returns none unless the keys are rising, and are real dates'.
pub fn Calendar.new(keys: [Key]) -> Calendar? {
  var days = List<DayNumber>()
  days.reserve_exact(keys.size)
  for row in 0..keys.size { days.push(try checked_day(keys, row)) }
  Calendar { keys, days }
}

// Two lists have the same `size` items, from row `ours` of one and row `theirs` of the other.
pub data Run { ours: Size, theirs: Size, size: Size }

// Returns all that two rising lists have in common, in order.
pub simd fn matching_runs<T: Ordered + Plain>(ours: [T], theirs: [T]) -> List<Run> {
  var runs = List<Run>(), our_row: Size = 0, their_row: Size = 0
  while our_row < ours.size and their_row < theirs.size {
    if ours[our_row] < theirs[their_row] {
      our_row += 1
    } else if theirs[their_row] < ours[our_row] {
      their_row += 1
    } else {
      size = ours[our_row..].common_prefix(theirs[their_row..]).size
      runs.push(Run { ours: our_row, theirs: their_row, size })
      our_row += size
      their_row += size
    }
  }

  runs
}

// `runs` match this file's rows with the calendar's. `others` are the days of the remaining rows.
pub type Dates { pub readonly runs: List<Run>, others: List<DayNumber> }

// Returns none unless the keys are rising, and are real dates'.
pub fn Dates.new(keys: [Key], calendar: Calendar) -> Dates? {
  // The rows of the runs need no check, since they have the calendar's keys, in its order.
  runs = matching_runs(keys, calendar.keys)
  var others = List<DayNumber>(), row: Size = 0
  for run in runs {
    for other in row..run.ours { others.push(try checked_day(keys, other)) }
    row = run.ours + run.size
  }

  for other in row..keys.size { others.push(try checked_day(keys, other)) }
  Dates { runs, others }
}

pub fn Dates.are_same_as(self, calendar: Calendar) -> Bool {
  @others.is_empty() and @runs is [run] and run.size == calendar.days.size
}

pub fn Dates.days(self, calendar: Calendar) -> List<DayNumber> {
  var days = List<DayNumber>(), used: Size = 0
  days.reserve_exact(@others.size + @runs.sum(run => Int(run.size)))
  for run in @runs {
    between = @others[used..used + run.ours - days.size]
    used += between.size
    days.extend(between)
    days.extend(calendar.days[run.theirs..run.theirs + run.size])
  }

  days.extend(@others[used..])
  days
}
