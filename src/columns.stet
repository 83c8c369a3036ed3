// Chooses which of a price file's columns to read. price_file.stet says when a header is refused.

// Whether a holding goes by its price alone, or has its dividends reinvested.
pub type Basis = price | total_return

// The three ways to read a file, each with the name of the column that gives its closes.
pub table Reading | close_name: Str {
  by_price        | "close"
  with_dividends  | "close"
  adjusted        | "adj close"
}

// `names` are the header's, trimmed and in lower case.
pub fn Reading.new(names: [Text], basis: Basis) -> Reading {
  if basis is :price {
    :by_price
  } else if names.has("adj close") {
    :adjusted
  } else {
    :with_dividends
  }
}

// `close` is the adjusted close's column, if that's to be read in its place. The other is then
// `unadjusted`.
pub data Columns {
  count: Size,
  date: Size,
  close: Size,
  is_adjusted: Bool = false,
  unadjusted: Size? = none,
  split: Size? = none,
  dividend: Size? = none,
}

// Adds the optional columns to the two that every file needs.
pub fn Columns.new(names: [Text], reading: Reading, date: Size, close: Size) -> Columns {
  required = Columns { count: names.size, date, close }
  match reading {
    :by_price => Columns { ..required, split: names.find("split") }
    :with_dividends => Columns {
      ..required,
      split: names.find("split"),
      dividend: names.find("dividend") else names.find("dividends"),
    }
    :adjusted => Columns { ..required, is_adjusted: true, unadjusted: names.find("close") }
  }
}

pub fn Columns.give_dividends(self) -> Bool { @is_adjusted or @dividend is not none }
