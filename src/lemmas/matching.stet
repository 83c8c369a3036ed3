// Why keys can stand in for days, and why runs and the days between them give back a file's dates.
part of dates

spec fn is_checked(keys: [Key], row: Int, day: DayNumber) -> Bool {
  0 <= row < keys.size
    and spells(keys[row], day)
    and (row == 0 or keys[row - 1] < keys[row])
    and (row + 1 == keys.size or keys[row] < keys[row + 1])
}

spec fn day_in(key: Key) -> DayNumber {
  opaque

  claim every day: DayNumber { not spells(key, day) or result == day } by {
    unfold spells(key, day)
  }

  date_in(key)?.day_number() else 0
}

spec fn days_in(keys: [Key]) -> [DayNumber] { keys.map(key => day_in(key)) }

proof fn digits_spell_the_date(key: Key, date: Date) {
  require key >> 48 == two_digits(date.year / 100),
    (key >> 32) & 0xffff == two_digits(date.year % 100)
  require (key >> 16) & 0xffff == two_digits(date.month), key & 0xffff == two_digits(date.day)
  claim spells(key, date.day_number())

  b = key.be_bytes()
  prove b[0] == 48 + date.year / 100 / 10, b[1] == 48 + date.year / 100 % 10
  prove b[2] == 48 + date.year % 100 / 10, b[3] == 48 + date.year % 100 % 10
  prove b[4] == 48 + date.month / 10, b[5] == 48 + date.month % 10
  prove b[6] == 48 + date.day / 10, b[7] == 48 + date.day % 10
  unfold spells(key, date.day_number())
}

proof fn keys_sort_as_days(a: Key, first: DayNumber, b: Key, second: DayNumber) {
  require spells(a, first), spells(b, second)
  claim (a < b) == (first < second) and (a == b) == (first == second)

  unfold spells(a, first)
  unfold spells(b, second)
  if date_in(a) is some(x) and date_in(b) is some(y) {
    time.epoch_day_is_monotonic(x, y)
    time.epoch_day_is_monotonic(y, x)
  }
}

proof fn neighbors_show_order(keys: [Key], days: [DayNumber]) {
  require spell(keys, days), every row in 1..keys.size { keys[row - 1] < keys[row] }
  claim is_rising(keys) and is_rising(days)

  prove every b in 0..keys.size {
    every a in 0..b { keys[a] < keys[b] }
  }

  prove every a in 0..keys.size {
    every b in a + 1..keys.size { days[a] < days[b] }
  } by {
    keys_sort_as_days(keys[a], days[a], keys[b], days[b])
  }
}

spec fn Run.has_ours(self, row: Int) -> Bool { @ours <= row < @ours + @size }

spec fn is_matched(runs: [Run], row: Int) -> Bool {
  any run in runs { run.has_ours(row) }
}

proof fn runs_need_no_check(keys: [Key], runs: [Run], calendar: Calendar) {
  spec all = days_in(keys)

  require are_runs(runs, keys, calendar.keys)
  require every row in 0..keys.size { is_matched(runs, row) or is_checked(keys, row, all[row]) }

  claim spell(keys, all) and is_rising(keys) and is_rising(all)

  neighbors_show_order(keys, all)
}

proof fn days_match_as_keys_do(keys: [Key], days: [DayNumber], runs: [Run], calendar: Calendar) {
  require spell(keys, days),
    are_runs(runs, keys, calendar.keys),
    miss_nothing(runs, keys, calendar.keys)
  claim are_runs(runs, days, calendar.days) and miss_nothing(runs, days, calendar.days)

  prove every a in 0..keys.size {
    every b in 0..calendar.keys.size {
      (keys[a] == calendar.keys[b]) == (days[a] == calendar.days[b])
    }
  } by {
    keys_sort_as_days(keys[a], days[a], calendar.keys[b], calendar.days[b])
  }
}

// Our row after the first `count` runs.
spec fn end_of(runs: [Run], count: Int) -> Int {
  if 0 < count <= runs.size { runs[count - 1].ours + runs[count - 1].size } else { 0 }
}

spec fn rows_of(days: [DayNumber], start: Int, end: Int) -> [DayNumber] {
  if 0 <= start <= end <= days.size { days[start..end] } else { [] }
}

// The days before and between the first `count` runs.
spec fn unmatched(days: [DayNumber], runs: [Run], count: Int) -> [DayNumber] {
  if not 0 < count <= runs.size { return [] }
  unmatched(days, runs, count - 1) + rows_of(days, end_of(runs, count - 1), runs[count - 1].ours)
}

proof fn unmatched_grow(days: [DayNumber], runs: [Run], count: Int, more: Int) {
  require 0 <= count <= more <= runs.size
  claim unmatched(days, runs, count).is_prefix_of(unmatched(days, runs, more))

  if count < more { unmatched_grow(days, runs, count, more - 1) }
}
