// Reads a price history from CSV that has the columns date, close and, if it needs one, split.
// For a total return, it also reads an adjusted close or a dividend column.
import csv
import decimal
import time { Date }
import ./columns { Basis, Columns, Reading }
import ./gaps { Gap, Inexact, are_apart, are_in_order, carry_forward }
import ./history { Close, Dividend, Price, Quote, ShareCount, Split, no_split }
import ./lines
import ./prices { Table }

pub table Mistake | message: Str {
  line_break      | "a cell holds a line break. Look for a stray quote, such as a ditto mark"
  bad_date        | "the date must be a real one, written as 2020-12-31"
  bad_close       | "the close must be a number above 0 and at most 90000000, once it's rounded to 8 decimal places"
  long_close      | "the close has more than 8 decimal places, and can't be rounded because the file declares a split"
  no_adjusted     | "the Adj Close is empty or null, but the close isn't. Fill it in"
  bad_split       | "the split must be empty or NEW:OLD, as in 2:1"
  bad_dividend    | "the dividend column must be empty or have a number from 0 to 90000000 that needs at most 8 decimal places"
}

pub type Invalid =
  | not_csv(csv.ParseError)
  | missing_column(Text)
  | unread_splits(column: Text)
  | unread_gains(column: Text)
  | two_dividend_columns
  | bad_line(line: Size, mistake: Mistake)
  | repeated(Date)
  | no_prices
  | not_carried(Date)

pub Invalid is Shown {
  fn text(self) -> Text {
    match self {
      :not_csv(error) => error.text()
      :missing_column(name) => "there's no column named {name}"
      :unread_splits(column) => "the column \"{column}\" wouldn't be read. Name it split, or remove it if the closes already allow for splits"
      :unread_gains(column) =>
        "the column \"{column}\" wouldn't be read. Remove it once the dividends include it"
      :two_dividend_columns => "there's both a dividend and a dividends column. Remove one"
      :bad_line(line, mistake) => "line {line}: {mistake.message}"
      :repeated(date) => "there's more than one price for {date}"
      :no_prices => "there are no prices"
      :not_carried(date) => "{date} has no price, and its split or dividend can't be combined exactly with those up to the next price. Declare it on a row that has a price"
    }
  }
}

pub fn table_of(text: Str, basis: Basis) -> Table {
  var rows = Table(parse(text, basis))
  columns = columns_of(text, basis) else panic("parse accepted the header")
  rows.gives_dividends = columns.give_dividends()
  rows
}

type Row = priced(Quote) | unpriced(Gap)
data Contents { quotes: List<Quote> = [], gaps: List<Gap> = [] }

// Returns a quote for each row that has a price: at least one, in order of date.
pub fn parse(text: Str, basis: Basis = :price) -> List<Quote> {
  var contents = read_contents(text, basis) catch csv.ParseError(error) {
    fail Invalid.not_csv(error)
  }

  var quotes = in_date_order(take contents.quotes)
  sort_gaps(edit contents.gaps, quotes)
  if quotes.is_empty() { fail Invalid.no_prices }
  carry_forward(contents.gaps, edit quotes) catch Inexact(gap) {
    fail Invalid.not_carried(gap.date)
  }

  quotes
}

fn in_date_order(take quotes: List<Quote>) -> List<Quote> {
  claim if succeeds { is_permutation(result, old quotes) }
  claim if succeeds {
    every row in 1..result.size { result[row - 1].day < result[row].day }
  }

  if first_out_of_order(quotes) is none { return quotes }
  quotes.sort_by_int(quote => quote.day)
  if first_out_of_order(quotes) is some(quote) {
    fail Invalid.repeated(Date.from_day_number(quote.day))
  }

  quotes
}

fn first_out_of_order(quotes: [Quote]) -> Quote? {
  for row in 1..quotes.size {
    if quotes[row - 1].day >= quotes[row].day { return quotes[row] }
  }

  none
}

// Puts the gaps in order of date, and refuses one whose date is on any other row.
fn sort_gaps(edit gaps: List<Gap>, quotes: [Quote]) {
  proved require are_in_order(quotes)
  claim is_permutation(gaps, old gaps)
  claim if succeeds {
    are_apart(gaps, quotes) and every at in 1..gaps.size { gaps[at - 1].day < gaps[at].day }
  }

  gaps.sort_by_int(gap => gap.day)
  for at, gap in gaps {
    next = quotes.partition_point(quote => quote.day < gap.day)
    if gaps.get(at - 1)?.day == gap.day or quotes.get(next)?.day == gap.day {
      fail Invalid.repeated(Date.from_day_number(gap.day))
    }
  }
}

// Returns none if the text doesn't begin with a header that `parse` would accept.
pub fn columns_of(text: Str, basis: Basis) -> Columns? {
  var reader = csv.named_reader(text, ',') catch _ { return none }
  read_header(edit reader, basis) catch _ { none }
}

// Refuses a header for the first of these faults that it has.
fn read_header(edit reader: csv.Reader, basis: Basis) -> Columns {
  // Rule 10: a price ignores the dividends.
  claim if succeeds and basis is :price { not result.give_dividends() }

  // Rules 3 and 9: what an adjusted close includes isn't counted again.
  claim if succeeds and result.is_adjusted { result.split is none and result.dividend is none }

  if has_line_break(reader.names) { fail Invalid.bad_line(reader.line, :line_break) }
  reader.rename_columns(name => name.trim().lower_ascii())
  names = reader.names
  reading = Reading(names, basis)

  // Other columns are ignored, but to ignore one like "Splits" would turn its splits into losses.
  if reading is not :adjusted
      and names.first_where(name => name.contains("split") and name != "split") is some(name) {
    fail Invalid.unread_splits(name)
  }

  // To ignore capital gains would do the same, but the dividends may already include them.
  if reading is :with_dividends
      and names.first_where(name => name.contains("cap") and name.contains("gain")) is some(name) {
    fail Invalid.unread_gains(name)
  }

  date = required(names, "date")
  close = required(names, reading.close_name)
  if reading is :with_dividends and names.has("dividend") and names.has("dividends") {
    fail Invalid.two_dividend_columns
  }

  Columns(names, reading, date, close)
}

// Two stray quotes make one cell of all that's between them, and any rows there would be lost.
fn has_line_break(cells: [Text]) -> Bool {
  cells.any(cell => cell.bytes.any(byte => byte is '\n' | '\r'))
}

fn required(names: [Text], name: Str) -> Size {
  names.find(name) else fail Invalid.missing_column(name)
}

// Rule 3: rounding could turn a split into a loss or a gain, so it's only for a file that has none.
fn read_contents(text: Str, basis: Basis) -> Contents {
  read_rows(text, basis, may_round: false) catch Invalid.bad_line(line, :long_close) {
    if declares_a_split(text, basis) { fail Invalid.bad_line(line, :long_close) }
    read_rows(text, basis, may_round: true)
  }
}

fn declares_a_split(text: Str, basis: Basis) -> Bool {
  var reader = csv.named_reader(text, ',')
  column = read_header(edit reader, basis).split else return false
  while reader.next() {
    cell = reader.row[column].trim()
    if not cell.is_empty() and parse_split(cell) is not none { return true }
  }

  false
}

fn read_rows(text: Str, basis: Basis, may_round: Bool) -> Contents {
  var reader = csv.named_reader(text, ','), contents = Contents {}
  columns = read_header(edit reader, basis)
  may_have_break = lines.has_quoted_break(text)
  while reader.next() {
    if may_have_break and has_line_break(reader.row) {
      fail Invalid.bad_line(reader.line, :line_break)
    }

    row = parse_row(reader.row, columns, may_round) catch mistake {
      fail Invalid.bad_line(reader.line, mistake)
    }

    match row {
      :priced(quote) => contents.quotes.push(quote)
      :unpriced(gap) => contents.gaps.push(gap)
    }
  }

  contents
}

fn parse_row(cells: [Text], columns: Columns, may_round: Bool) -> Row {
  date = Date.parse(cells[columns.date].trim()) else fail Mistake.bad_date
  close = cells[columns.close].trim()
  split: Str = if columns.split is some(column) { cells[column].trim() } else { "" }
  dividend: Str = if columns.dividend is some(column) { cells[column].trim() } else { "" }
  if is_missing(close) {
    if columns.unadjusted is some(column) and not is_missing(cells[column].trim()) {
      fail Mistake.no_adjusted
    }

    var gap = Gap { day: date.day_number() }
    if not is_missing(split) { gap.split = parse_split(split) else fail Mistake.bad_split }
    if not is_missing(dividend) { gap.dividend = parse_dividend(dividend) }
    return :unpriced(gap)
  }

  :priced(Quote {
    day: date.day_number(),
    close: parse_close(close, may_round),
    split: parse_split(split) else fail Mistake.bad_split,
    dividend: parse_dividend(dividend),
  })
}

fn is_missing(cell: Str) -> Bool { cell.is_empty() or cell.equals_no_case_ascii("null") }

fn parse_dividend(cell: Str) -> Dividend {
  if cell.is_empty() { return 0 }
  amount = decimal.Unbounded.read(cell)?.to<Price>() else fail Mistake.bad_dividend
  Dividend.of(amount.units) else fail Mistake.bad_dividend
}

fn parse_close(cell: Str, may_round: Bool) -> Close {
  units = Price.read(cell)?.units else rounded_units(cell, may_round)
  Close.of(units) else fail Mistake.bad_close
}

// Reads a number of any length to the nearest of Price's units. A half goes up.
fn rounded_units(cell: Str, may_round: Bool) -> Int {
  written = decimal.split(cell) else fail Mistake.bad_close
  (digits, scale) = written.significant()
  if scale < -Price.places and not may_round { fail Mistake.long_close }
  if written.is_negative { fail Mistake.bad_close }

  // Only the first digit that's rounded off decides which way it goes, so the rest are dropped.
  // If that leaves no digits, or too many for an Int, the close is out of bounds.
  dropped = max(-scale - (Price.places + 1), 0)
  kept = digits.first_bytes(max(digits.size - dropped, 0)).to_int() else fail Mistake.bad_close
  tenths = decimal.from_digits(kept, scale + dropped, Price.places + 1) else fail Mistake.bad_close
  tenths / 10 + Int(tenths % 10 >= 5)
}

pub fn parse_split(cell: [u8]) -> Split? {
  if cell.is_empty() { return no_split }
  (received, some(given)) = cell.cut(':') else return none
  Split {
    received: try ShareCount.of(try received.parse_digits(10)),
    given: try ShareCount.of(try given.parse_digits(10)),
  }
}
