import ./history { Quote, Split }

fn priced_on(days: [Int]) -> Input {
  Input { name: "", prices: History(days.map(day => Quote { day, close: 1 })) }
}

test "a late start, an early end and a hole each rule out their dates" {
  funds = [priced_on([1, 2, 3, 4, 5]), priced_on([2, 3, 4, 5, 6]), priced_on([0, 1, 2, 4])]
  expect shared_days(funds) == [2, 4]
  expect shared_days([priced_on([1, 3]), priced_on([2, 4])]).is_empty()
}

test "a split on a date that's left out is still no loss" {
  fund = History([
    Quote { day: 1, close: 100 },
    Quote { day: 2, close: 45, split: Split { received: 2, given: 1 } },
    Quote { day: 3, close: 50 },
  ]).on_days([1, 3])

  expect fund.closes == [100, 50]
  expect fund.value(0) == fund.value(1)
}

fn rows_in(text: Str) -> Stretch? {
  period = Period.read(text) else panic("that's a period")
  expect period.text() == text
  period.rows([0, 1, 4, 5])
}

test "a period includes both of its ends" {
  expect rows_in("..") == Stretch { start: 0, end: 4 }
  expect rows_in("1970-01-02..1970-01-05") == Stretch { start: 1, end: 3 }
  expect rows_in("1970-01-03..") == Stretch { start: 2, end: 4 }
  expect rows_in("..1970-01-01") == Stretch { start: 0, end: 1 }
  expect rows_in(each("1970-01-03..1970-01-04", "9999-12-31..", "..0000-01-01")) is none
}

test "a malformed or backward period is refused" {
  expect Period.read(each("", "2020-01-01", "2020..2021", "2021-02-29..", "2020-01-02..2020-01-01"))
    is none
}
