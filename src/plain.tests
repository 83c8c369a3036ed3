// Generated histories, and slow, obvious answers about them. These share no logic with the code
// that they check.
import big
import random
import time { Date }
import ./history { Quote, Split }

// Quotes on consecutive days.
pub fn quotes_of(closes: [Int]) -> List<Quote> {
  List.filled_by(closes.size, day => Quote { day, close: closes[day] })
}

pub type Shape =
  | few_prices  // ties everywhere
  | walk        // long falls and recoveries
  | near_limit  // falls whose ratios differ by less than a float can show

const splits = [(2, 1), (1, 2), (3, 2), (2, 3)]

pub data Sample { shape: Shape, has_splits: Bool, has_dividends: Bool = false, seed: u32 }

pub fn Sample.quotes(self, size: Size) -> List<Quote> {
  var rng = random.new(@seed), level = 50, quotes = List<Quote>()
  for day in 0..size {
    level = max(level + rng.below(7) - 3, 1)
    close = match @shape {
      :few_prices => 1 + rng.below(6)
      :walk => level
      :near_limit => 9_000_000_000_000_000 - 3 * (size - day) - rng.below(8)
    }

    (received, given) = if @has_splits and rng.below(size) < 2 {
      splits[rng.below(4)]
    } else {
      (1, 1)
    }

    // Half of the dividends just make up for the day's drop, if there was one.
    var dividend = 0
    if @has_dividends and rng.below(size) < 12 {
      drop = (quotes.last()?.close else close) - close
      dividend = if drop > 0 and rng.chance(0.5) { drop } else { 1 + rng.below(3) }
    }

    split = Split { received: u32(received), given: u32(given) }
    quotes.push(Quote { day, close, split, dividend })
  }

  quotes
}

pub data Fraction { top: big.Integer, bottom: big.Integer }

pub fn Fraction.is_below(self, other: Fraction) -> Bool {
  @top.mul(other.bottom).compare(other.top.mul(@bottom)) < 0
}

pub fn Fraction.over(self, other: Fraction) -> Fraction {
  Fraction { top: @top.mul(other.bottom), bottom: @bottom.mul(other.top) }
}

// What one share, bought before the first quote, has become on each row.
pub fn values(quotes: [Quote]) -> List<Fraction> {
  var top = big.Integer.from_int(1), bottom = big.Integer.from_int(1), all = List<Fraction>()
  for quote in quotes {
    top = top.mul_int(quote.split.received)
    bottom = bottom.mul_int(quote.split.given)
    if quote.dividend > 0 {
      // The cash buys dividend / close of a share for each that's held.
      top = top.mul_int(quote.close).add(top.mul_int(quote.dividend))
      bottom = bottom.mul_int(quote.close)
    }

    all.push(Fraction { top: top.mul_int(quote.close), bottom })
  }

  all
}

// The plain scan: the rows of the peak and the trough of the worst decline.
pub fn worst_decline(worth: [Fraction], start: Int, end: Int) -> (Int, Int)? {
  var high = start, peak = start, trough = start
  for row in start..end {
    if not worth[row].is_below(worth[high]) { high = row }
    if worth[row].over(worth[high]).is_below(worth[trough].over(worth[peak])) {
      (peak, trough) = (high, row)
    }
  }

  if peak == trough { none } else { (peak, trough) }
}

pub fn recovery(worth: [Fraction], peak: Int, end: Int) -> Int? {
  for row in peak + 1..end {
    if not worth[row].is_below(worth[peak]) { return row }
  }

  none
}

pub data Dip { peak: Int, trough: Int, back: Int? }

pub fn dips(worth: [Fraction], start: Int, end: Int) -> List<Dip> {
  var found = List<Dip>(), high = start
  for row in start + 1..end {
    was_down = high < row - 1
    if not worth[row].is_below(worth[high]) {
      if was_down { found[found.size - 1].back = row }
      high = row
    } else if not was_down {
      found.push(Dip { peak: high, trough: row, back: none })
    } else if worth[row].is_below(worth[found[found.size - 1].trough]) {
      found[found.size - 1].trough = row
    }
  }

  found
}

const no_price = ["", " ", "null", "NULL", " Null"]

// Writes quotes as a price file, in one of the layouts that exports have. The rows for the
// `unpriced` days get no close.
pub fn csv_text(
  quotes: [Quote],
  edit rng: random.Rng,
  has_dividends: Bool = false,
  unpriced: [Int] = [],
) -> Text {
  var columns: List<Text> = ["date", "close", "split"]
  for extra in 0..rng.below(6) { columns.insert(1 + rng.below(columns.size), "other{extra}") }
  if has_dividends { columns.insert(1 + rng.below(columns.size), "dividend") }
  if quotes.all(quote => quote.split == history.no_split) and rng.chance(0.5) {
    columns.retain(name => name != "split")
  }

  if rng.chance(0.1) { rng.shuffle(edit columns) }
  keeps_zeros = rng.chance(0.8)
  places = quotes.map(quote => price_text(quote.close, 0).cut('.').1?.size else 0).max() else 0
  var lines = quotes.map(
    quote => columns
      .map(name => match name[..] {
        "date" => Date.from_day_number(quote.day).text()
        "close" if unpriced.has(quote.day) => no_price[rng.below(no_price.size)].text()
        "close" => price_text(quote.close, if keeps_zeros { places } else { 0 })
        "dividend" => if quote.dividend == 0 and rng.chance(0.9) {
          ""
        } else {
          price_text(quote.dividend, 0)
        }
        "split" => if quote.split == history.no_split {
          ""
        } else {
          "{quote.split.received}:{quote.split.given}"
        }
        else => "1234567890.1".first_bytes(rng.below(13)).text()
      })
      .join(",")
  )

  if rng.chance(0.3) { lines.reverse() }
  if rng.chance(0.05) { rng.shuffle(edit lines) }
  ending = if rng.chance(0.2) { "\r\n" } else { "\n" }
  columns.join(",") + ending + lines.join(ending) + ending.repeat(rng.below(3))
}

fn price_text(close: Int, least_places: Int) -> Text {
  fraction = (close % 100_000_000).zero_pad(8).trim_end_chars("0").pad_end(least_places, '0')
  if fraction.is_empty() { "{close / 100_000_000}" } else { "{close / 100_000_000}.{fraction}" }
}
