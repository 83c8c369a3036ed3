test "a key gives its day back, and sorts as it does" (a: DayNumber, b: DayNumber) {
  expect day_of(key_of(a)) == a
  expect (key_of(a) < key_of(b)) == (a < b)
}

fn rising(days: [u8]) -> List<DayNumber> {
  Set.of(days.map(day => Int(day) % 40)).keys().sorted().map(day => DayNumber(day))
}

test "a file's dates come back, whichever of them the benchmark has" (
  ours: List<u8>,
  theirs: List<u8>,
) {
  calendar = Calendar(rising(theirs).map(key_of)) else panic("they're real dates")
  dates = Dates(rising(ours).map(key_of), calendar) else panic("they're real dates")
  expect dates.days(calendar) == rising(ours)
  expect dates.others == rising(ours).filter(day => not calendar.days.has(day))
  if not ours.is_empty() {
    expect dates.are_same_as(calendar) == (rising(ours) == calendar.days)
  }
}

test "a date that isn't real is noticed before, between and after the benchmark's" {
  calendar = Calendar(["20210227", "20210301"].map(text => text.load_be64(0)))
    else panic("they're real dates")
  keys = (calendar.keys + [each("20210200", "20210229", "2021030x").load_be64(0)]).sorted()
  expect Dates(keys, calendar) is none
  expect Calendar(keys) is none
}

test "dates are taken just if they're rising" (ours: [u8; 4], theirs: List<u8>) {
  days = ours.map(day => DayNumber(day % 6))
  calendar =
    Calendar(rising(theirs.map(day => day % 6)).map(key_of)) else panic("they're real dates")
  rises = days[0] < days[1] < days[2] < days[3]
  expect (Dates(days.map(key_of), calendar) is not none) == rises
  expect (Calendar(days.map(key_of)) is not none) == rises
}
