// Reads a price history from CSV that has the columns date, close and, if it needs one, split.
// For a total return, it also reads an adjusted close or a dividend column.
import csv
import decimal
import time { Date }
import ./columns { Basis, Columns, Reading }
import ./gaps { Gap, Inexact, are_apart, are_in_order, carry_forward }
import ./history { Close, Dividend, Price, Quote, ShareCount, Split, no_split }
import ./lines
import ./prices { Table }

pub table Mistake | message: Str {
  line_break      | "a cell holds a line break. Look for a stray quote, such as a ditto mark"
  bad_date        | "the date must be a real one, written as 2020-12-31"
  bad_close       | "the close must be a number above 0 and at most 90000000, once it's rounded to 8 decimal places"
  long_close      | "the close has more than 8 decimal places, and can't be rounded because the file declares a split"
  no_adjusted     | "the Adj Close is empty or null, but the close isn't. Fill it in"
  bad_split       | "the split must be empty or NEW:OLD, as in 2:1"
  bad_dividend    | "the dividend column must be empty or have a number from 0 to 90000000 that needs at most 8 decimal places"
}

pub type Invalid =
  | not_csv(csv.ParseError)
  | missing_column(Text)
  | unread_splits(column: Text)
  | unread_gains(column: Text)
  | two_dividend_columns
  | bad_line(line: Size, mistake: Mistake)
  | repeated(Date)
  | no_prices
  | not_carried(Date)

pub Invalid is Shown {
  fn text(self) -> Text {
    match self {
      :not_csv(error) => error.text()
      :missing_column(name) => "there's no column named {name}"
      :unread_splits(column) => "the column \"{column}\" wouldn't be read. Name it split, or remove it if the closes already allow for splits"
      :unread_gains(column) =>
        "the column \"{column}\" wouldn't be read. Remove it once the dividends include it"
      :two_dividend_columns => "there's both a dividend and a dividends column. Remove one"
      :bad_line(line, mistake) => "line {line}: {mistake.message}"
      :repeated(date) => "there's more than one price for {date}"
      :no_prices => "there are no prices"
      :not_carried(date) => "{date} has no price, and its split or dividend can't be combined exactly with those up to the next price. Declare it on a row that has a price"
    }
  }
}

// `quotes` has one for each row that has a price: at least one, in order of date.
pub data PriceFile { quotes: List<Quote>, gives_dividends: Bool }

pub fn table_of(text: Str, basis: Basis) -> Table {
  file = read_file(text, basis)
  Table { ..Table(file.quotes), gives_dividends: file.gives_dividends }
}

// These are all the steps of reading a file. The first that finds a fault refuses it.
pub fn read_file(text: Str, basis: Basis) -> PriceFile {
  {
    var reader = csv.named_reader(text, ',')
    columns = read_header(edit reader, basis)
    var contents = read_rows(edit reader, columns, may_have_break: lines.has_quoted_break(text))
    var quotes = in_date_order(take contents.quotes)
    sort_gaps(edit contents.gaps, quotes)
    if quotes.is_empty() { fail Invalid.no_prices }
    carry_forward(contents.gaps, edit quotes) catch Inexact(gap) {
      fail Invalid.not_carried(gap.date)
    }

    PriceFile { quotes, gives_dividends: columns.give_dividends() }
  } catch csv.ParseError(error) {
    fail Invalid.not_csv(error)
  }
}

// Returns none if the text doesn't begin with a header that `read_file` would accept.
pub fn columns_of(text: Str, basis: Basis) -> Columns? {
  var reader = csv.named_reader(text, ',') catch _ { return none }
  read_header(edit reader, basis) catch _ { none }
}

// Refuses a header for the first of these faults that it has.
fn read_header(edit reader: csv.Reader, basis: Basis) -> Columns {
  // Rule 10: a price ignores the dividends.
  claim if succeeds and basis is :price { not result.give_dividends() }

  // Rules 3 and 9: what an adjusted close includes isn't counted again.
  claim if succeeds and result.is_adjusted { result.split is none and result.dividend is none }

  if has_line_break(reader.names) { fail Invalid.bad_line(reader.line, :line_break) }
  reader.rename_columns(name => name.trim().lower_ascii())
  names = reader.names
  reading = Reading(names, basis)

  // Other columns are ignored, but to ignore one like "Splits" would turn its splits into losses.
  if reading is not :adjusted
      and names.first_where(name => name.contains("split") and name != "split") is some(name) {
    fail Invalid.unread_splits(name)
  }

  // To ignore capital gains would do the same, but the dividends may already include them.
  if reading is :with_dividends
      and names.first_where(name => name.contains("cap") and name.contains("gain")) is some(name) {
    fail Invalid.unread_gains(name)
  }

  date = required(names, "date")
  close = required(names, reading.close_name)
  if reading is :with_dividends and names.has("dividend") and names.has("dividends") {
    fail Invalid.two_dividend_columns
  }

  Columns(names, reading, date, close)
}

// Two stray quotes make one cell of all that's between them, and any rows there would be lost.
fn has_line_break(cells: [Text]) -> Bool {
  cells.any(cell => cell.bytes.any(byte => byte is '\n' | '\r'))
}

fn required(names: [Text], name: Str) -> Size {
  names.find(name) else fail Invalid.missing_column(name)
}

type Row = priced(Quote) | unpriced(Gap)
data Contents { quotes: List<Quote> = [], gaps: List<Gap> = [] }

// Refuses the first row that has a fault.
fn read_rows(edit reader: csv.Reader, columns: Columns, may_have_break: Bool) -> Contents {
  var contents = Contents {}, rounding = Rounding {}
  while reader.next() {
    line = reader.line
    row = parse_row(reader, columns, may_have_break, edit rounding) catch Mistake(mistake) {
      rounding.look_for_later_split(edit reader, columns)
      fail Invalid.bad_line(line, mistake)
    }

    match row {
      :priced(quote) => contents.quotes.push(quote)
      :unpriced(gap) => contents.gaps.push(gap)
    }
  }

  contents
}

// Rule 3: rounding could turn a split into a loss or a gain, so a file may have long closes or
// splits, but not both. It's refused as soon as both have been seen, at its first long close.
type Rounding { first_long_line: Size? = none, has_split: Bool = false }

fn Rounding.note_long_close(edit self, line: Size) {
  if @has_split { fail Invalid.bad_line(line, :long_close) }
  if @first_long_line is none { @first_long_line = line }
}

// `cell` is from the split column, and may not declare one.
inline fn Rounding.note_split(edit self, cell: Str) {
  if cell.is_empty() or parse_split(cell) is none { return }
  if @first_long_line is some(line) { fail Invalid.bad_line(line, :long_close) }
  @has_split = true
}

// A bad row isn't the first fault if there's a long close before it and a split after it.
fn Rounding.look_for_later_split(edit self, edit reader: csv.Reader, columns: Columns) {
  if @first_long_line is none or columns.split is none { return }
  while reader.next() { @note_split(cell_in(reader.row, columns.split)) }
}

// Reads the reader's current row, and refuses it for the first of these faults that it has.
fn parse_row(
  reader: csv.Reader,
  columns: Columns,
  may_have_break: Bool,
  edit rounding: Rounding,
) -> Row {
  cells = reader.row
  split_cell = cell_in(cells, columns.split)
  rounding.note_split(split_cell)
  if may_have_break and has_line_break(cells) { fail Mistake.line_break }
  date = Date.parse(cell_in(cells, columns.date)) else fail Mistake.bad_date

  close_cell = cell_in(cells, columns.close)
  close: Close? = if is_missing(close_cell) {
    none
  } else {
    parse_close(close_cell, reader.line, edit rounding)
  }

  has_price = close is not none
  if not has_price and not is_missing(cell_in(cells, columns.unadjusted)) {
    fail Mistake.no_adjusted
  }

  split = parse_split(declared(split_cell, has_price)) else fail Mistake.bad_split
  dividend = parse_dividend(declared(cell_in(cells, columns.dividend), has_price))
  day = date.day_number()
  match close {
    some(price) => :priced(Quote { day, close: price, split, dividend })
    none => :unpriced(Gap { day, split, dividend })
  }
}

// A column that the file doesn't have is empty on every row.
inline fn cell_in(cells: [Text], column: Size?) -> Str {
  if column is some(at) { cells[at].trim() } else { "" }
}

// On a row with no price, a split or a dividend of null is the same as an empty one.
inline fn declared(cell: Str, has_price: Bool) -> Str {
  if not has_price and is_missing(cell) { "" } else { cell }
}

fn is_missing(cell: Str) -> Bool { cell.is_empty() or cell.equals_no_case_ascii("null") }

fn parse_dividend(cell: Str) -> Dividend {
  if cell.is_empty() { return 0 }
  amount = decimal.Unbounded.read(cell)?.to<Price>() else fail Mistake.bad_dividend
  Dividend.of(amount.units) else fail Mistake.bad_dividend
}

fn parse_close(cell: Str, line: Size, edit rounding: Rounding) -> Close {
  units = Price.read(cell)?.units else rounded_units(cell, line, edit rounding)
  Close.of(units) else fail Mistake.bad_close
}

// Reads a number of any length to the nearest of Price's units. A half goes up.
fn rounded_units(cell: Str, line: Size, edit rounding: Rounding) -> Int {
  written = decimal.split(cell) else fail Mistake.bad_close
  (digits, scale) = written.significant()
  if scale < -Price.places { rounding.note_long_close(line) }
  if written.is_negative { fail Mistake.bad_close }

  // Only the first digit that's rounded off decides which way it goes, so the rest are dropped.
  // If that leaves no digits, or too many for an Int, the close is out of bounds.
  dropped = max(-scale - (Price.places + 1), 0)
  kept = digits.first_bytes(max(digits.size - dropped, 0)).to_int() else fail Mistake.bad_close
  tenths = decimal.from_digits(kept, scale + dropped, Price.places + 1) else fail Mistake.bad_close
  tenths / 10 + Int(tenths % 10 >= 5)
}

pub fn parse_split(cell: [u8]) -> Split? {
  if cell.is_empty() { return no_split }
  (received, some(given)) = cell.cut(':') else return none
  Split {
    received: try ShareCount.of(try received.parse_digits(10)),
    given: try ShareCount.of(try given.parse_digits(10)),
  }
}

fn in_date_order(take quotes: List<Quote>) -> List<Quote> {
  claim if succeeds { is_permutation(result, old quotes) }
  claim if succeeds {
    every row in 1..result.size { result[row - 1].day < result[row].day }
  }

  if first_out_of_order(quotes) is none { return quotes }
  quotes.sort_by_int(quote => quote.day)
  if first_out_of_order(quotes) is some(quote) {
    fail Invalid.repeated(Date.from_day_number(quote.day))
  }

  quotes
}

fn first_out_of_order(quotes: [Quote]) -> Quote? {
  for row in 1..quotes.size {
    if quotes[row - 1].day >= quotes[row].day { return quotes[row] }
  }

  none
}

// Puts the gaps in order of date, and refuses one whose date is on any other row.
fn sort_gaps(edit gaps: List<Gap>, quotes: [Quote]) {
  proved require are_in_order(quotes)
  claim is_permutation(gaps, old gaps)
  claim if succeeds {
    are_apart(gaps, quotes) and every at in 1..gaps.size { gaps[at - 1].day < gaps[at].day }
  }

  gaps.sort_by_int(gap => gap.day)
  for at, gap in gaps {
    next = quotes.partition_point(quote => quote.day < gap.day)
    if gaps.get(at - 1)?.day == gap.day or quotes.get(next)?.day == gap.day {
      fail Invalid.repeated(Date.from_day_number(gap.day))
    }
  }
}
