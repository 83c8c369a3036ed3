import big
import random

fn parse(text: Str, basis: Basis = :price) -> List<Quote> { read_file(text, basis).quotes }

fn refusal(text: Str, basis: Basis = :price) -> Text {
  _ = parse(text, basis) catch e { return "{e}" }
  "accepted"
}

test "columns are found by name, and rows may come in any order" {
  expect parse(
    "\u{feff}Note, Close ,SPLIT,Date\r\n\"a, b\",0.5,2:1,1970-01-03\r\n\r\n, 1 ,,1970-01-02"
  )
    == [
      Quote { day: 1, close: 100_000_000 },
      Quote { day: 2, close: 50_000_000, split: Split { received: 2, given: 1 } },
    ]
}

test "the smallest and largest dates and prices are read exactly" {
  expect parse("date,close\n0000-01-01,0.00000001\n9999-12-31,90000000\n")
    == [Quote { day: -719_528, close: 1 }, Quote { day: 2_932_896, close: 9_000_000_000_000_000 }]
}

test "a bad close is refused, and never skipped" {
  close = each("0", "-1", "N/A", "nul", "nulls", "NaN", ".", "1.2.3", "90000000.00000001", "1e30")
  expect parse("date,close\n2020-01-01,1\n2020-01-02,{close}\n") fails :bad_line(3, :bad_close)
}

test "a row with no price gives no quote" {
  close = each("", " ", `""`, `" "`, "null", "NULL", " nUlL ", `"Null"`)
  other = each("", "null", ` NULL`)
  var rows: List<Text> = ["1970-01-02,2,,", "1970-01-04,4,,"]
  rows.insert(each(0..3), "1970-01-0{each(1, 3, 5)},{close},{other},{other}")
  expect parse("date,close,split,dividend\n{rows.join("\n")}", each(Basis.all))
    == [Quote { day: 1, close: 200_000_000 }, Quote { day: 3, close: 400_000_000 }]
}

test "the column that's read gives a row its price" {
  start = "date,close,adj close\n"
  adjusted_only = "1970-01-02,{each("", "null")},2"
  expect parse("{start}1970-01-01,1,{each("", "null")}\n{adjusted_only}")
    == [Quote { day: 0, close: 100_000_000 }]
  expect parse(start + adjusted_only, :total_return) == [Quote { day: 1, close: 200_000_000 }]
}

const blanks = ["", " ", `""`, "null", " NULL"]

test "a total return never drops a row that has either close" (seed: u32) {
  var rng = random.new(seed), names: List<Text> = ["date", " Close", "ADJ close", "open"]
  rng.shuffle(edit names)
  var text = names.join(",") + "\n", days = List<Int>(), first_hidden: Int? = none
  for day in 0..9 {
    (has_close, has_adjusted) = (rng.chance(0.5), day == 4 or rng.chance(0.8))
    cells = names.map(name => match name[..] {
      "date" => "1970-01-0{day + 1}"
      " Close" if has_close => ["40", "0", "N/A"][rng.below(3)].text()
      "ADJ close" if has_adjusted => ["39", "39.000000001"][rng.below(2)].text()
      "open" => "41"
      else => blanks[rng.below(blanks.size)].text()
    })

    text.add(cells.join(",") + "\n")
    if has_close or has_adjusted { days.push(day) }
    if has_close and not has_adjusted and first_hidden is none { first_hidden = day + 2 }
  }

  quotes = parse(text, :total_return) catch e {
    expect e is :bad_line(line, _) and first_hidden == Int(line)
    return
  }

  expect quotes.map(quote => Int(quote.day)) == days
}

test "a row with no price needs a real date and all its cells, and counts as a line" {
  start = "date,close\n2020-01-01,\n\n2020-01-02,null\n"
  expect parse(start + "2020-01-03,N/A") fails :bad_line(5, :bad_close)
  expect parse(start + each("2021-02-29,", "null,null", ",")) fails :bad_line(5, :bad_date)
  expect parse(start + "2020-01-03") fails :not_csv(_)
}

test "a date that's there twice is refused, with a price or without" {
  var rows: List<Text> = ["2020-01-03,{each("", "3")}", "2020-01-02,{each("", "2")}"]
  rows.push("2020-01-01,{each("", "1")}")
  repeated = "2020-01-0{each(1..4)}"
  rows.insert(each(0..4), "{repeated},{each("null", "4")}")
  expect refusal("date,close\n{rows.join("\n")}") == "there's more than one price for {repeated}"
}

test "null is no split or dividend only on a row with no price" {
  start = "date,close,split,dividend\n2020-01-01,1,"
  expect parse(start + "null,", :total_return) fails :bad_line(2, :bad_split)
  expect parse(start + ",null", :total_return) fails :bad_line(2, :bad_dividend)
}

test "a split or a dividend on a row with no price counts at the next price by date" {
  text = "date,close,split,dividend\n1970-01-03,4,,\n1970-01-01,9,,\n1970-01-02,null,2:1,0.5"
  last = Quote { day: 2, close: 400_000_000, split: Split { received: 2, given: 1 } }
  expect parse(text) == [Quote { day: 0, close: 900_000_000 }, last]
  expect parse(text, :total_return)[1] == Quote { ..last, dividend: 50_000_000 }
}

test "a bad split or dividend is refused on a row with no price too" {
  start = "date,close,split,dividend\n2020-01-01,1,,\n2020-01-02,,"
  expect parse(start + each("2,", "N/A,")) fails :bad_line(3, :bad_split)
  expect parse(start + each(",-1", ",N/A"), :total_return) fails :bad_line(3, :bad_dividend)
  expect parse(start + ",N/A").size == 1
}

test "a split on a row with no price stops long closes from being rounded, but null doesn't" {
  start = "date,close,split\n2020-01-01,1.000000001,\n2020-01-02,null,"
  expect parse(start + "2:1") fails :bad_line(2, :long_close)
  expect parse(start + "null")[0].close == 100_000_000
}

fn close_of(cell: Str) -> Int? {
  quotes = parse("date,close\n2020-01-01,{cell}\n") catch Invalid.bad_line(2, :bad_close) {
    return none
  }

  quotes[0].close
}

test "a long close is rounded by its exact value, and a half goes up" {
  expect close_of("100.12999725341797") == 10_012_999_725
  expect close_of(each("1.000000001", "0.999999995", "+1000000004999e-12")) == 100_000_000
  expect close_of(each("1.000000005", "1.000000014999999999999999999")) == 100_000_001
  expect close_of("1.000000004{"9".repeat(9999)}") == 100_000_000
  expect close_of("0.{"0".repeat(9999)}1000000005E+10000") == 100_000_001
}

test "the bounds apply after rounding" {
  expect close_of(each("0.000000005", "5e-9")) == 1
  expect close_of(each("90000000.0000000049", "89999999.999999995")) == 9_000_000_000_000_000
  expect close_of(each("0.0000000049", "9e-10", "90000000.000000005", "-1.000000001")) is none
  expect close_of("{each("1e", "1e-", "0e", "", "1.000000001x")}{"9".repeat(30)}") is none
}

test "any close is rounded as a fraction of big integers would be" (seed: u32) {
  var rng = random.new(seed)
  alphabet = if rng.chance(0.5) { "0123456789" } else { "0004599" }
  digits = List.filled_by(1 + rng.below(40), _ => alphabet[rng.below(alphabet.size)]).utf8_lossy()
  point = rng.below(digits.size + 1)
  exponent = if rng.chance(0.5) { rng.below(22) - 11 - point } else { 0 }
  cell = "{digits[..point]}.{digits[point..]}" + if exponent == 0 { "" } else { "e{exponent}" }

  // The close is top / bottom units, and the answer is that plus a half, rounded down.
  shift = 8 + exponent - (digits.size - point)
  top = big_number(digits + "0".repeat(max(shift, 0)))
  bottom = big_number("1" + "0".repeat(max(-shift, 0)))
  reaches = [close_of(cell) else 1, (close_of(cell) else 9_000_000_000_000_000) + 1].map(
    units => top.mul_int(2).compare(bottom.mul_int(2 * units - 1)) >= 0
  )
  expect (reaches[0] and not reaches[1]) == (close_of(cell) is not none)
}

fn big_number(digits: Str) -> big.Integer {
  var number = big.Integer.from_int(0)
  for digit in digits.bytes {
    number = number.mul_int(10).add(big.Integer.from_int(digit - '0'))
  }

  number
}

test "a split on any row refuses the first close that rounding would change" {
  var splits: List<Text> = ["", "", "", ""]
  splits[each(0..4)] = each("2:1", " 1:10 ", "1:1")
  long = each("1.000000001", "1e-9", "90000000.000000001")
  text = """
    date,close,split
    2020-01-04,1.000000000000,{splits[0]}
    2020-01-03,{long},{splits[1]}
    2020-01-02,0.0000000001,{splits[2]}
    2020-01-01,1,{splits[3]}
    """
  expect parse(text) fails :bad_line(3, :long_close)
}

test "a file with a split may have closes that rounding wouldn't change" {
  close = each("1.500000000000000000000000", "15000000000e-10", "0.15e0001")
  expect parse("date,close,split\n2020-01-01,{close},2:1\n")[0].close == 150_000_000
}

test "an empty split column declares nothing, and a bad split is still named" {
  start = "date,close,split\n2020-01-01,1.000000001,\n2020-01-02,1,"
  expect parse(start + each("", " ", `""`))[0].close == 100_000_000
  expect parse(start + "0.0") fails :bad_line(3, :bad_split)
}

test "a bad date is refused" {
  date = each("", "2021-02-29", "2020-13-01", "1/2/2020", "2020-01-011")
  expect parse("date,close\n{date},1\n") fails :bad_line(2, :bad_date)
}

test "a split that could be misread is refused" {
  split = each("2", "0:1", "1:0", "1.5:1", "2:1:1", "-2:1", "4294967296:1")
  expect parse("date,close,split\n2020-01-01,1,{split}\n") fails :bad_line(2, :bad_split)
  expect parse("date,close,Stock Splits\n2020-01-01,1,2:1\n") fails :unread_splits(_)
}

const odd_notes = [`"`, `"`, `""`, `"a, ""b"""`, `"a`, `b"`, "a"]

test "a file is refused, or else each of its lines gives a price" (seed: u32) {
  var rng = random.new(seed)
  for _ in 0..20 {
    var lines = ["date,close", "1970-01-02,1", "1970-01-03,2", "1970-01-04,3"].map(start => {
      note = if rng.chance(0.5) { odd_notes[rng.below(odd_notes.size)] } else { "" }
      "{start},{note}"
    })

    quotes = parse(lines.join(if rng.chance(0.5) { "\n" } else { "\r\n" })) catch _ { continue }
    expect quotes.map(quote => Int(quote.day)) == [1, 2, 3]
  }
}

test "a line break in any cell is refused, at the line on which its row begins" {
  var rows: List<List<Text>> = [
    ["date", "close", "split", "note"],
    ["1970-01-01", "1.000000001", "", "a"],
    ["1970-01-02", "null", "", ""],
    ["1970-01-03", "3", "", ""],
  ]

  (row, column) = (each(0..4), each(0..4))
  line_break = each("\n", "\r\n", "\r")
  rows[row][column] = "\"{rows[row][column]}{line_break}\""
  text = rows.map(cells => "\n{cells.join(",")}\n").join("")
  expect refusal(text, each(Basis.all)).starts_with("line {2 * row + 2}: a cell holds a line break")
}

test "a file that isn't a history is refused" {
  expect refusal("") == "there's no column named date"
  expect refusal("date,price\n") == "there's no column named close"
  expect refusal("date,close\n") == "there are no prices"
  expect refusal("date,close\n2020-01-01,null\n2020-01-02,\n") == "there are no prices"
  expect refusal("date,close\n2020-01-02,1\n2020-01-01,1\n2020-01-02,1\n")
    == "there's more than one price for 2020-01-02"
  expect parse("date,close\n2020-01-01,1,2:1\n") fails :not_csv(_)
  expect parse("date,close,Close\n2020-01-01,1,2\n") fails :not_csv(_)
}

fn dividend_of(cell: Str) -> Int? {
  text = "date,close, Dividends\n2020-01-01,1,{cell}\n"
  quotes = parse(text, :total_return) catch Invalid.bad_line(2, :bad_dividend) { return none }
  quotes[0].dividend
}

test "a dividend is written as a close may be, and may be 0" {
  expect dividend_of(each("", " ", `""`, "0", "0.0", "-0.0", "0e0001", "0e-99", "0e99")) == 0
  expect dividend_of(each("0.5", " .5 ", "+5e-1", "0.05E0001", "0.5{"0".repeat(9999)}"))
    == 50_000_000
  expect dividend_of("0.00000001") == 1
  expect dividend_of(each("90000000", "90000000.", "9e7")) == 9_000_000_000_000_000
}

test "a bad dividend is refused, and never rounded or skipped" {
  expect dividend_of(each("-2", "-0.00000001", "90000000.00000001", "0.123456789", "1e-9")) is none
  expect dividend_of(each("null", "NaN", "inf", ".", "-", "$1", "1.2.3", "1e")) is none
  expect dividend_of("{each("1e", "1e-", "")}{"9".repeat(30)}") is none
}

test "a dividend doesn't stop long closes from being rounded, but a split does" {
  start = "date,close,dividend,split\n1970-01-01,1.000000005,0.25,"
  expect parse(start, :total_return) == [Quote { day: 0, close: 100_000_001, dividend: 25_000_000 }]
  expect parse(start + "2:1", :total_return) fails :bad_line(2, :long_close)
}

test "an adjusted close is rounded and bounded, and every other column is ignored" {
  header = "date,close,split,Stock Splits,dividend,dividends, ADJ Close\n"
  start = "{header}1970-01-01,{each("", "5")},{each("2:1", "x")},2.0,-1,1,"
  expect parse(start + "1.000000005", :total_return) == [Quote { day: 0, close: 100_000_001 }]
  expect parse(start + each("0", "90000001"), :total_return) fails :bad_line(2, :bad_close)
  expect parse("date,adj close\n1970-01-01,2", :total_return)[0].close == 200_000_000
}

test "a total return refuses columns that could be misread" {
  expect parse("date,close,dividend,Dividends\n", :total_return) fails :two_dividend_columns
  expect parse("date,close,dividend,Stock Splits\n", :total_return) fails :unread_splits(_)
  expect parse("date,dividend\n", :total_return) fails :missing_column("close")
  expect parse("close,adj close\n", :total_return) fails :missing_column("date")
}

test "no total return ignores capital gains that its closes leave out" (seed: u32) {
  var rng = random.new(seed)
  var words = ["cap", "gain", "ital", "s", "long-term", "é"].filter(_ => rng.chance(0.75))
  is_gains = words.has("cap") and words.has("gain")
  rng.shuffle(edit words)
  letters = words.join(["", " ", "_"][rng.below(3)]).bytes
    .map(byte => if rng.chance(0.5) { byte.upper_ascii() } else { byte })

  // Two names that each have one of the words aren't such a column.
  var names: List<Text> = ["date", "close", "Market cap.", "Daily gain", letters.utf8_lossy()]
  is_adjusted = rng.chance(0.3)
  if is_adjusted { names.push("Adj Close") }
  if rng.chance(0.5) { names.push("Dividends") }
  rng.shuffle(edit names)
  header = names.join(",") + "\n"
  text = header + names.map(name => if name == "date" { "2020-01-01" } else { "1" }).join(",")

  // The quick reader goes by the header alone.
  is_readable = is_adjusted or not is_gains
  expect (columns_of(header, :total_return) is not none) == is_readable
  expect (refusal(text, :total_return) == "accepted") == is_readable
  expect refusal(text) == "accepted"
}

test "a price ignores the dividends and the adjusted close" {
  expect parse("date,close,dividend,dividends,adj close\n1970-01-01,1,-1,2,x")
    == [Quote { day: 0, close: 100_000_000 }]
  expect refusal("date,adj close\n") == "there's no column named close"
}

test "a header with several faults is refused for the first in a fixed order" {
  rest = "dividend,dividends\n"
  expect parse("\"a\nb\",a,A,cap gain,splits,{rest}", :total_return) fails :bad_line(1, :line_break)
  expect parse("a,A,cap gain,splits,{rest}", :total_return) fails :not_csv(_)
  expect parse("cap gain,splits,{rest}", :total_return) fails :unread_splits(_)
  expect parse("cap gain,{rest}", :total_return) fails :unread_gains(_)
  expect parse(rest, :total_return) fails :missing_column("date")
  expect parse("date,{rest}", :total_return) fails :missing_column("close")
}

test "a row with several faults is refused for the first in a fixed order" {
  start = "dividend,split,close,date,note\n,2:1,1,2020-01-01,\n"
  expect parse(start + "x,x,x,x,\"\n\"", :total_return) fails :bad_line(3, :line_break)
  expect parse(start + "x,x,1e-9,x,", :total_return) fails :bad_line(3, :bad_date)
  expect parse(start + "x,x,-1e-9,2020-01-02,", :total_return) fails :bad_line(3, :long_close)
  expect parse(start + "x,x,-1,2020-01-02,", :total_return) fails :bad_line(3, :bad_close)
  expect parse(start + "x,x,{each("1", "")},2020-01-02,", :total_return) fails :bad_line(
    3,
    :bad_split,
  )
}

test "a long close is the first fault if a split follows it, even on or after a bad row" {
  (long, bad, split) = ("2020-01-01,1.000000001,\n", "2020-01-02,x,\n", "2020-01-03,1,2:1\n")
  (start, short) = ("date,close,split\n", "2020-01-04\n")
  rest = each(bad + split, "x,x,2:1\n", "2020-01-02,1,\"2:1\n\"\n", split + short)
  expect parse(start + long + rest) fails :bad_line(2, :long_close)
  expect parse(start + bad + long + split) fails :bad_line(2, :bad_close)
  expect parse(start + long + bad) fails :bad_line(3, :bad_close)

  // The search for a split can't get past a row that isn't CSV. With no column there's no search.
  expect parse(start + long + bad + short + split) fails :not_csv(_)
  expect parse("date,close,note\n" + long + bad + short) fails :bad_line(3, :bad_close)
}
