// A file's dates, kept as how they differ from the benchmark's. Most files differ little, so a
// date's text is only read as a date if the benchmark doesn't have the same text.
part lemmas/matching

import time { Date, DayNumber }

// The eight bytes YYYYMMDD, the first in the top byte, so that real dates' keys sort as they do.
// A key may hold any bytes.
pub type Key = u64

pub spec fn spells(key: Key, day: DayNumber) -> Bool {
  opaque
  date_in(key) is some(date) and time.epoch_day(date) == day
}

spec fn date_in(key: Key) -> Date? {
  b = key.be_bytes()
  time.parsed_date([b[0], b[1], b[2], b[3], '-', b[4], b[5], '-', b[6], b[7]])
}

pub spec fn spell(keys: [Key], days: [DayNumber]) -> Bool {
  keys.size == days.size and every row in 0..keys.size { spells(keys[row], days[row]) }
}

pub spec fn is_rising<T: Ordered + Exact>(days: [T]) -> Bool {
  every a in 0..days.size {
    every b in a + 1..days.size { days[a] < days[b] }
  }
}

// It's -1 if the day isn't there.
pub spec fn row_of(days: [DayNumber], day: Int) -> Int {
  opaque

  claim result == -1 or (0 <= result < days.size and days[result] == day)
  claim every row in 0..days.size { days[row] != day or 0 <= result <= row }

  days.find_where(other => other == day) else -1
}

pub fn key_of(day: DayNumber) -> Key {
  claim spells(result, day)

  date = Date.from_day_number(day)
  key = (two_digits(date.year / 100) << 48)
    | (two_digits(date.year % 100) << 32)
    | (two_digits(date.month) << 16)
    | two_digits(date.day)
  proof digits_spell_the_date(key, date)
  key
}

fn two_digits(n: Int) -> u64 { u64(0x3030 + n / 10 * 0x100 + n % 10) }

fn day_of(key: Key) -> DayNumber? {
  claim if result is some(day) { spells(key, day) }

  b = key.be_bytes()
  Date.parse([b[0], b[1], b[2], b[3], '-', b[4], b[5], '-', b[6], b[7]])?.day_number()
}

// Returns none unless the row's key is a real date's, and is in order with both its neighbors.
fn checked_day(keys: [Key], row: Size) -> DayNumber? {
  claim if result is some(day) { is_checked(keys, row, day) }

  if keys.get(row - 1) is some(before) and before >= keys[row] { return none }
  if keys.get(row + 1) is some(after) and after <= keys[row] { return none }
  day_of(keys[row])
}

// The benchmark's dates.
pub type Calendar { keys: List<Key>, pub readonly days: List<DayNumber> }
  claim spell(@keys, @days) and is_rising(@keys) and is_rising(@days)

// Returns none unless the keys are rising, and are real dates'.
pub fn Calendar.new(keys: [Key]) -> Calendar? {
  claim if result is some(calendar) { spell(keys, calendar.days) }

  var days = List<DayNumber>()
  days.reserve_exact(keys.size)
  for row in 0..keys.size { days.push(try checked_day(keys, row)) }

  proof neighbors_show_order(keys, days)
  Calendar { keys, days }
}

// Two lists have the same `size` items, from row `ours` of one and row `theirs` of the other.
pub data Run { ours: Size, theirs: Size, size: Size }

pub spec fn Run.has_theirs(self, row: Int) -> Bool { @theirs <= row < @theirs + @size }

// The runs are true of these lists, and are in order in both.
pub spec fn are_runs<T: Exact>(runs: [Run], ours: [T], theirs: [T]) -> Bool {
  every at, run in runs {
    run.ours + run.size <= ours.size
      and run.theirs + run.size <= theirs.size
      and (every row in run.theirs..run.theirs + run.size {
        theirs[row] == ours[run.ours + row - run.theirs]
      })
      and every before in 0..at {
        runs[before].ours + runs[before].size <= run.ours
          and runs[before].theirs + runs[before].size <= run.theirs
      }
  }
}

pub spec fn miss_nothing<T: Exact>(runs: [Run], ours: [T], theirs: [T]) -> Bool {
  every row, item in theirs {
    not ours.has(item) or any run in runs { run.has_theirs(row) }
  }
}

// Returns all that two rising lists have in common, in order.
pub simd fn matching_runs<T: Ordered + Plain>(ours: [T], theirs: [T]) -> List<Run> {
  spec are_rising = is_rising(ours) and is_rising(theirs)
  claim are_runs(result, ours, theirs)
  claim if are_rising { miss_nothing(result, ours, theirs) }

  var runs = List<Run>(), our_row: Size = 0, their_row: Size = 0
  while our_row < ours.size and their_row < theirs.size {
    invariant every run in runs {
      run.ours + run.size <= our_row and run.theirs + run.size <= their_row
    }

    invariant not are_rising or every a in 0..ours.size {
      every b in 0..theirs.size {
        if ours[a] == theirs[b] and (a < our_row or b < their_row) {
          any run in runs { run.has_theirs(b) }
        }
      }
    }

    if ours[our_row] < theirs[their_row] {
      our_row += 1
    } else if theirs[their_row] < ours[our_row] {
      their_row += 1
    } else {
      size = ours[our_row..].common_prefix(theirs[their_row..]).size
      runs.push(Run { ours: our_row, theirs: their_row, size })
      our_row += size
      their_row += size
    }
  }

  runs
}

// `runs` match this file's rows with the calendar's. `others` are the days of the remaining rows.
pub type Dates {
  pub readonly runs: List<Run>,
  others: List<DayNumber>,
  pub readonly all: ProofOnly<List<DayNumber>>,
  pub readonly calendar_days: ProofOnly<List<DayNumber>>,
}
  claim is_rising(@all)
  claim are_runs(@runs, @all, @calendar_days) and miss_nothing(@runs, @all, @calendar_days)
  claim @others
    == unmatched(@all, @runs, @runs.size) + rows_of(@all, end_of(@runs, @runs.size), @all.size)

// Returns none unless the keys are rising, and are real dates'.
pub fn Dates.new(keys: [Key], calendar: Calendar) -> Dates? {
  claim if result is some(dates) {
    spell(keys, dates.all) and dates.calendar_days == calendar.days
  }

  // The rows of the runs need no check, since they have the calendar's keys, in its order.
  runs = matching_runs(keys, calendar.keys)
  spec all = days_in(keys)
  var others = List<DayNumber>(), row: Size = 0
  for at, run in runs {
    invariant row == end_of(runs, at) and others == unmatched(all, runs, at)
    invariant every done in 0..row { is_matched(runs, done) or is_checked(keys, done, all[done]) }

    if not add_checked(edit others, keys, row, run.ours) { return none }
    row = run.ours + run.size
  }

  if not add_checked(edit others, keys, row, keys.size) { return none }
  proof runs_need_no_check(keys, runs, calendar)
  proof days_match_as_keys_do(keys, all, runs, calendar)
  Dates { runs, others, all: proof_only(all), calendar_days: proof_only(calendar.days) }
}

fn add_checked(edit days: List<DayNumber>, keys: [Key], start: Size, end: Size) -> Bool {
  spec all = days_in(keys)
  proved require start <= end <= keys.size
  claim if result { days == old days + all[start..end] }
  claim if result {
    every row in start..end { is_checked(keys, row, all[row]) }
  }

  for row in start..end { days.push(checked_day(keys, row) else return false) }

  true
}

pub fn Dates.are_same_as(self, calendar: Calendar) -> Bool {
  claim if result and @calendar_days == calendar.days { @all == calendar.days }

  @others.is_empty() and @runs is [run] and run.size == calendar.days.size
}

pub fn Dates.days(self, calendar: Calendar) -> List<DayNumber> {
  claim if @calendar_days == calendar.days { result == @all }

  var days = List<DayNumber>(), used: Size = 0
  days.reserve_exact(@others.size + @runs.sum(run => Int(run.size)))
  for at, run in @runs {
    invariant days.size == end_of(@runs, at) and used == unmatched(@all, @runs, at).size
    invariant if @calendar_days == calendar.days { days == @all[..days.size] }

    proof unmatched_grow(@all, @runs, at + 1, @runs.size)
    between = @others[used..used + run.ours - days.size]
    used += between.size
    days.extend(between)
    days.extend(calendar.days[run.theirs..run.theirs + run.size])
  }

  days.extend(@others[used..])
  days
}
