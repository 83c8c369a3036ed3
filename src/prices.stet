// What's kept of a price file until it's measured.
import time { DayNumber }
import ./dates { Calendar, Dates, Key }
import ./history { History, Quote, Split }
import ./packed { Packed }

pub data DeclaredSplit { row: Size, split: Split }

// A file's rows, in order of date. The closes may be in any unit, since only their ratios matter.
// Only the first `size` keys and closes count, so that the lists can be used again.
pub data Table {
  size: Size = 0,
  keys: List<Key> = [],
  closes: List<u64> = [],
  splits: List<DeclaredSplit> = [],
}

pub fn Table.new(quotes: [Quote]) -> Table {
  var splits = List<DeclaredSplit>()
  for row, quote in quotes {
    if quote.split != history.no_split { splits.push(DeclaredSplit { row, split: quote.split }) }
  }

  Table {
    size: quotes.size,
    keys: quotes.map(quote => dates.key_of(quote.day)),
    closes: quotes.map(quote => u64(quote.close)),
    splits,
  }
}

pub type Prices { pub readonly dates: Dates, closes: Packed, splits: List<DeclaredSplit> }

// Returns none unless the keys are rising, and are real dates'.
pub fn Prices.new(rows: Table, calendar: Calendar) -> Prices? {
  Prices {
    dates: try Dates(rows.keys[..rows.size], calendar),
    closes: Packed(rows.closes[..rows.size]),
    splits: rows.splits,
  }
}

pub fn Prices.history(self, days: [DayNumber]) -> History {
  closes = @closes.floats(0)
  var quotes = List.filled_by(closes.size, row => Quote {
    day: days[row],
    close: closes[row].to_int() else panic("a close is a whole number"),
  })

  for declared in @splits { quotes[declared.row].split = declared.split }
  History(quotes)
}

// What a holding is worth on each row, as whole numbers. It's none if a float can't hold them all
// exactly. The list has room for `spare` more.
pub fn Prices.values(self, spare: Size) -> List<F64>? {
  shares =
    try shares_by_era(@splits.map(declared => declared.split), (1 << 53) / Int(@closes.highest))
  var values = @closes.floats(spare)
  for era, count in shares {
    start = if era == 0 { 0 } else { @splits[era - 1].row }
    end = @splits.get(era)?.row else values.size
    if count > 1 { multiply(edit values[start..end], F64(count)) }
  }

  values
}

simd fn multiply(edit values: [F64], by: F64) {
  for edit value in values { value *= by }
}

// The holding's shares before and after each split, unless there would be more than `most`.
fn shares_by_era(splits: [Split], most: Int) -> List<Int>? {
  claim if result is some(shares) {
    shares.size == splits.size + 1
      and every count in shares { 1 <= count <= most }
      and every era, split in splits {
        shares[era + 1] * split.given == shares[era] * split.received
      }
  }

  var shares: List<Int> = [1]
  for split in splits {
    // If the split would leave part of a share, the holding was larger from the start.
    held = try shares[shares.size - 1].checked_mul(split.received)
    common = held.gcd(split.given)
    if common < split.given {
      for edit count in shares { count = try count.checked_mul(split.given / common) }
    }

    shares.push(held / common)
  }

  if shares.all(count => count <= most) { shares } else { none }
}
