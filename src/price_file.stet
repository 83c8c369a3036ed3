// Reads a price history from CSV that has the columns date, close and, if it needs one, split.
import csv
import decimal
import time { Date }
import ./history { Close, Price, Quote, ShareCount, Split, no_split }

pub table Mistake | message: Str {
  bad_date        | "the date must be a real one, written as 2020-12-31"
  bad_close       | "the close must be a number above 0 and at most 90000000, once it's rounded to 8 decimal places"
  long_close      | "the close has more than 8 decimal places, and can't be rounded because the file declares a split"
  bad_split       | "the split must be empty or NEW:OLD, as in 2:1"
}

pub type Invalid =
  | not_csv(csv.ParseError)
  | missing_column(Text)
  | unread_splits(column: Text)
  | bad_line(line: Size, mistake: Mistake)
  | repeated(Date)
  | no_prices

pub Invalid is Shown {
  fn text(self) -> Text {
    match self {
      :not_csv(error) => error.text()
      :missing_column(name) => "there's no column named {name}"
      :unread_splits(column) => "the column \"{column}\" wouldn't be read. Name it split, or remove it if the closes already allow for splits"
      :bad_line(line, mistake) => "line {line}: {mistake.message}"
      :repeated(date) => "there's more than one price for {date}"
      :no_prices => "there are no prices"
    }
  }
}

// Returns at least one quote, in order of date, with no date twice.
pub fn parse(text: Str) -> List<Quote> {
  var quotes = read_quotes(text) catch csv.ParseError(error) { fail Invalid.not_csv(error) }
  if quotes.is_empty() { fail Invalid.no_prices }
  in_date_order(quotes)
}

fn in_date_order(take quotes: List<Quote>) -> List<Quote> {
  claim if succeeds { is_permutation(result, old quotes) }
  claim if succeeds {
    every row in 1..result.size { result[row - 1].day < result[row].day }
  }

  if first_out_of_order(quotes) is none { return quotes }
  quotes.sort_by_int(quote => quote.day)
  if first_out_of_order(quotes) is some(quote) {
    fail Invalid.repeated(Date.from_day_number(quote.day))
  }

  quotes
}

fn first_out_of_order(quotes: [Quote]) -> Quote? {
  for row in 1..quotes.size {
    if quotes[row - 1].day >= quotes[row].day { return quotes[row] }
  }

  none
}

pub data Columns { count: Size, date: Size, close: Size, split: Size? }

// Returns none if the line isn't a header that `parse` would accept.
pub fn columns_of(header: Str) -> Columns? {
  var reader = csv.named_reader(header, ',') catch _ { return none }
  find_columns(edit reader) catch _ { none }
}

fn find_columns(edit reader: csv.Reader) -> Columns {
  reader.rename_columns(name => name.trim().lower_ascii())
  names = reader.names

  // Other columns are ignored, but to ignore one like "Splits" would turn its splits into losses.
  if names.first_where(name => name.contains("split") and name != "split") is some(name) {
    fail Invalid.unread_splits(name)
  }

  Columns {
    count: names.size,
    date: names.find("date") else fail Invalid.missing_column("date"),
    close: names.find("close") else fail Invalid.missing_column("close"),
    split: names.find("split"),
  }
}

// Rule 3: rounding could turn a split into a loss or a gain, so it's only for a file that has none.
fn read_quotes(text: Str) -> List<Quote> {
  read_rows(text, may_round: false) catch Invalid.bad_line(line, :long_close) {
    if declares_a_split(text) { fail Invalid.bad_line(line, :long_close) }
    read_rows(text, may_round: true)
  }
}

fn declares_a_split(text: Str) -> Bool {
  var reader = csv.named_reader(text, ',')
  column = find_columns(edit reader).split else return false
  while reader.next() {
    cell = reader.row[column].trim()
    if not cell.is_empty() and parse_split(cell) is not none { return true }
  }

  false
}

fn read_rows(text: Str, may_round: Bool) -> List<Quote> {
  var reader = csv.named_reader(text, ','), quotes = List<Quote>()
  columns = find_columns(edit reader)
  while reader.next() {
    quote = parse_row(reader.row, columns, may_round) catch mistake {
      fail Invalid.bad_line(reader.line, mistake)
    }

    quotes.push(quote)
  }

  quotes
}

fn parse_row(cells: [Text], columns: Columns, may_round: Bool) -> Quote {
  date = Date.parse(cells[columns.date].trim()) else fail Mistake.bad_date
  split: Str = if columns.split is some(column) { cells[column].trim() } else { "" }
  Quote {
    day: date.day_number(),
    close: parse_close(cells[columns.close].trim(), may_round),
    split: parse_split(split) else fail Mistake.bad_split,
  }
}

fn parse_close(cell: Str, may_round: Bool) -> Close {
  units = Price.read(cell)?.units else rounded_units(cell, may_round)
  Close.of(units) else fail Mistake.bad_close
}

// Reads a number of any length to the nearest of Price's units. A half goes up.
fn rounded_units(cell: Str, may_round: Bool) -> Int {
  written = decimal.split(cell) else fail Mistake.bad_close
  (digits, scale) = written.significant()
  if scale < -Price.places and not may_round { fail Mistake.long_close }
  if written.is_negative { fail Mistake.bad_close }

  // Only the first digit that's rounded off decides which way it goes, so the rest are dropped.
  // If that leaves no digits, or too many for an Int, the close is out of bounds.
  dropped = max(-scale - (Price.places + 1), 0)
  kept = digits.first_bytes(max(digits.size - dropped, 0)).to_int() else fail Mistake.bad_close
  tenths = decimal.from_digits(kept, scale + dropped, Price.places + 1) else fail Mistake.bad_close
  tenths / 10 + Int(tenths % 10 >= 5)
}

pub fn parse_split(cell: [u8]) -> Split? {
  if cell.is_empty() { return no_split }
  (received, some(given)) = cell.cut(':') else return none
  Split {
    received: try ShareCount.of(try received.parse_digits(10)),
    given: try ShareCount.of(try given.parse_digits(10)),
  }
}
