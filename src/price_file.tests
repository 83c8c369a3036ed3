fn refusal(text: Str) -> Text {
  _ = parse(text) catch e { return "{e}" }
  "accepted"
}

test "columns are found by name, and rows may come in any order" {
  expect parse(
    "\u{feff}Note, Close ,SPLIT,Date\r\n\"a, b\",0.5,2:1,1970-01-03\r\n\r\n, 1 ,,1970-01-02"
  )
    == [
      Quote { day: 1, close: 100_000_000 },
      Quote { day: 2, close: 50_000_000, split: Split { received: 2, given: 1 } },
    ]
}

test "the smallest and largest dates and prices are read exactly" {
  expect parse("date,close\n0000-01-01,0.00000001\n9999-12-31,90000000\n")
    == [Quote { day: -719_528, close: 1 }, Quote { day: 2_932_896, close: 9_000_000_000_000_000 }]
}

test "a bad close is refused, and never rounded or skipped" {
  close =
    each("", "0", "-1", "null", "NaN", ".", "1.2.3", "1.000000001", "90000000.00000001", "1e30")
  expect parse("date,close\n2020-01-01,1\n2020-01-02,{close}\n") fails :bad_line(3, :bad_close)
}

test "a bad date is refused" {
  date = each("", "2021-02-29", "2020-13-01", "1/2/2020", "2020-01-011")
  expect parse("date,close\n{date},1\n") fails :bad_line(2, :bad_date)
}

test "a split that could be misread is refused" {
  split = each("2", "0:1", "1:0", "1.5:1", "2:1:1", "-2:1", "4294967296:1")
  expect parse("date,close,split\n2020-01-01,1,{split}\n") fails :bad_line(2, :bad_split)
  expect parse("date,close,Stock Splits\n2020-01-01,1,2:1\n") fails :unread_splits(_)
}

test "a file that isn't a history is refused" {
  expect refusal("") == "there's no column named date"
  expect refusal("date,price\n") == "there's no column named close"
  expect refusal("date,close\n") == "there are no prices"
  expect refusal("date,close\n2020-01-02,1\n2020-01-01,1\n2020-01-02,1\n")
    == "there's more than one price for 2020-01-02"
  expect parse("date,close\n2020-01-01,1,2:1\n") fails :not_csv(_)
  expect parse("date,close,Close\n2020-01-01,1,2\n") fails :not_csv(_)
}
