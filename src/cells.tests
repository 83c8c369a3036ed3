import time { Date }

fn written(write: fn(edit List<u8>)) -> Text {
  var out = List<u8>()
  write(edit out)
  out.utf8_lossy()
}

fn expect_as_library(figure: F64) {
  expected = figure.round_to(2).to_fixed(2)
  expect written((edit out) => add_figure(edit out, figure)) == expected
  expect figure_width(figure) == expected.size
}

test "a figure is written as the library would" (figure: F64, thousandths: i32) {
  expect_as_library(figure)
  expect_as_library(F64(thousandths % 2_000_000) / 1000.0)
}

test "figures at the edges" {
  expect_as_library(
    each(0.0, 0.005, 2.675, 9.995, 999.994, 999.995, 1e300, F64.infinity(), F64.nan())
      * each(1.0, -1.0)
  )
}

test "zero has no sign" {
  expect written((edit out) => add_figure(edit out, -0.001)) == "0.00"
}

test "a count is written as the library would" {
  count = 10.pow(each(0..9)) + each(-1, 0, 23)
  expect written((edit out) => add_count(edit out, count)) == count.with_commas()
  expect count_width(count) == count.with_commas().size
}

test "a date is written as the library would" (day: Day) {
  expect written((edit out) => add_date(edit out, day)) == Date.from_day_number(day).text()
}

test "every date around a leap day or a century's end is written as the library would" {
  first = Date.of(each(0, 1899, 1999, 2023, 9998), 1, 1) else panic("that's a date")
  for day in first.day_number()..first.day_number() + 730 {
    expect written((edit out) => add_date(edit out, i32(day))) == Date.from_day_number(day).text()
  }
}

test "a name is padded as the library's tables would" (name: Text) {
  shown = Name(name)
  padded = written((edit out) => add_name(edit out, shown, shown.width + 22))
  wider = "x".repeat(shown.width + 20)
  expect "{padded}y\n{wider}\n" == unicode.format_table([[name, "y"], [wider]], [])
  expect shown.in_sentence == printf.replace_control_chars(name)
}
