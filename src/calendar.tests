import ./history { History, Quote, Split }
import ./screens

fn shared_by(files: [List<Int>]) -> List<DayNumber> {
  screens.of(files.map(days => days.map(day => Quote { day, close: 1 }))).shared_days()
}

test "a late start, an early end and a hole each rule out their dates" {
  expect shared_by([[1, 2, 3, 4, 5], [2, 3, 4, 5, 6], [0, 1, 2, 4]]) == [2, 4]
  expect shared_by([[1, 3], [2, 4]]).is_empty()
}

// Each bit says whether a file has that day.
type DayBits = u16 where it > 0

test "a date is shared just if every file has it" (benchmark: DayBits, funds: List<DayBits>) {
  every_day = List.filled_by(16, day => day)
  files = ([benchmark] + funds.first_items(4)).map(
    bits => every_day.filter(day => (bits >> day) & 1 == 1)
  )
  expect shared_by(files).map(day => Int(day))
    == every_day.filter(day => files.all(days => days.has(day)))
}

test "a split on a date that's left out is still no loss" {
  fund = History([
    Quote { day: 1, close: 100 },
    Quote { day: 2, close: 45, split: Split { received: 2, given: 1 } },
    Quote { day: 3, close: 50 },
  ]).on_days([1, 3])

  expect fund.closes == [100, 50]
  expect not fund.is_below(0, 1) and not fund.is_below(1, 0)
}

fn rows_in(text: Str) -> Stretch? {
  period = Period.read(text) else panic("that's a period")
  expect period.text() == text
  period.rows([0, 1, 4, 5])
}

test "a period includes both of its ends" {
  expect rows_in("..") == Stretch { start: 0, end: 4 }
  expect rows_in("1970-01-02..1970-01-05") == Stretch { start: 1, end: 3 }
  expect rows_in("1970-01-03..") == Stretch { start: 2, end: 4 }
  expect rows_in("..1970-01-01") == Stretch { start: 0, end: 1 }
  expect rows_in(each("1970-01-03..1970-01-04", "9999-12-31..", "..0000-01-01")) is none
}

test "a malformed or backward period is refused" {
  expect Period.read(each("", "2020-01-01", "2020..2021", "2021-02-29..", "2020-01-02..2020-01-01"))
    is none
}
