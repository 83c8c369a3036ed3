// What's kept of a price file until it's measured.
import time { DayNumber }
import ./dates { Calendar, Dates, Key }
import ./floats
import ./history { History, Quote, Split }
import ./packed { Packed }

pub data DeclaredSplit { row: Size, split: Split }

// A file's rows, in order of date. The closes may be in any unit, since only their ratios matter.
// Only the first `size` keys and closes count, so that the lists can be used again.
pub data Table {
  size: Size = 0,
  keys: List<Key> = [],
  closes: List<u64> = [],
  splits: List<DeclaredSplit> = [],
}

pub spec fn Table.is_filled(self) -> Bool { @size <= @keys.size and @size <= @closes.size }

pub fn Table.new(quotes: [Quote]) -> Table {
  claim result.size == quotes.size and result.is_filled()
  claim every row, quote in quotes {
    dates.spells(result.keys[row], quote.day)
      and result.closes[row] == quote.close
      and (quote.split == history.no_split
        or result.splits.has(DeclaredSplit { row, split: quote.split }))
  }

  claim every declared in result.splits { quotes.get(declared.row)?.split == declared.split }

  var splits = List<DeclaredSplit>()
  for row, quote in quotes {
    if quote.split != history.no_split { splits.push(DeclaredSplit { row, split: quote.split }) }
  }

  Table {
    size: quotes.size,
    keys: quotes.map(quote => dates.key_of(quote.day)),
    closes: quotes.map(quote => u64(quote.close)),
    splits,
  }
}

// Turns the rows around if the newest comes first.
pub simd fn Table.put_oldest_first(edit self) {
  require @size > 0
  spec before = old self
  claim if before.is_filled() and before.keys[0] > before.keys[before.size - 1] {
    @mirrors(before)
  } else {
    self == before
  }

  if @keys[0] <= @keys[@size - 1] { return }
  @keys[..@size].reverse()
  @closes[..@size].reverse()
  @splits.reverse()
  for edit declared in @splits { declared.row = @size - 1 - declared.row }
}

// Whether it has just the other's rows, last first, each with its own close and split.
spec fn Table.mirrors(self, other: Table) -> Bool {
  @size == other.size
    and @is_filled()
    and other.is_filled()
    and @keys[..@size] == other.keys[..@size].reversed()
    and @closes[..@size] == other.closes[..@size].reversed()
    and @splits.size == other.splits.size
    and every at, declared in @splits {
      was = other.splits[@splits.size - 1 - at]
      declared.split == was.split and declared.row == @size - 1 - was.row
    }
}

pub type Prices {
  pub readonly dates: Dates,
  pub readonly closes: Packed,
  pub readonly splits: List<DeclaredSplit>,
}
  claim @dates.all.size == @closes.size and are_in_order(@splits, @closes.size)

spec fn are_in_order(splits: [DeclaredSplit], size: Int) -> Bool {
  every at, declared in splits {
    declared.row < size and every earlier in 0..at { splits[earlier].row < declared.row }
  }
}

// Whether these have every row of the table, in order of date, each with its own close and split.
pub spec fn Prices.keep(self, rows: Table) -> Bool {
  rows.is_filled()
    and dates.spell(rows.keys[..rows.size], @dates.all)
    and dates.is_rising(@dates.all)
    and @closes.numbers == rows.closes[..rows.size]
    and @splits == rows.splits
}

// Returns none unless the keys are rising, and are real dates'.
pub fn Prices.new(rows: Table, calendar: Calendar) -> Prices? {
  claim if result is some(prices) {
    prices.keep(rows) and prices.dates.calendar_days == calendar.days
  }

  var next: Size = 0
  for declared in rows.splits {
    if not next <= declared.row < rows.size { panic("a reader gives the splits in order of row") }
    next = declared.row + 1
  }

  Prices {
    dates: try Dates(rows.keys[..rows.size], calendar),
    closes: Packed(rows.closes[..rows.size]),
    splits: rows.splits,
  }
}

pub spec fn Prices.split_on(self, row: Int) -> Split {
  opaque

  claim every declared in @splits { declared.row != row or result == declared.split }
  claim result == history.no_split or any declared in @splits { declared.row == row }

  if @splits.find_where(declared => declared.row == row) is some(at) {
    @splits[at].split
  } else {
    history.no_split
  }
}

// Rule 3: from the row before, the value changes as the close does, apart from the row's split.
pub spec fn Prices.is_followed_on(self, row: Int, before: Int, after: Int) -> Bool {
  opaque
  (closes, split) = (@closes.numbers, @split_on(row))
  0 < row < closes.size
    and after * closes[row - 1] * split.given == before * closes[row] * split.received
}

// Whether a holding that's kept throughout is worth this on each row, in some unit.
pub spec fn Prices.give(self, worth: [Int]) -> Bool {
  worth.size == @closes.size
    and (every value in worth { value > 0 })
    and every row in 1..worth.size { @is_followed_on(row, worth[row - 1], worth[row]) }
}

// A price that moved only by its split is neither a loss nor a gain.
pub proof fn a_split_changes_nothing(prices: Prices, worth: [Int], row: Int) {
  spec closes = prices.closes.numbers
  spec split = prices.split_on(row)

  require prices.give(worth), 0 < row < worth.size
  require closes[row] * split.received == closes[row - 1] * split.given

  claim worth[row] == worth[row - 1]
}

proof fn shares_follow_closes(prices: Prices, row: Int, before: Int, after: Int) {
  spec closes = prices.closes.numbers

  require 0 < row < closes.size
  require after * prices.split_on(row).given == before * prices.split_on(row).received

  claim prices.is_followed_on(row, closes[row - 1] * before, closes[row] * after)
}

pub fn Prices.history(self, days: [DayNumber]) -> History {
  claim @give(result.worths())
  claim if days.size == @closes.size { result.days == days }

  closes = @closes.floats(0)
  var quotes =
    List.filled_by(closes.size, row => Quote { day: days[row], close: floats.integer(closes[row]) })

  prove every row, quote in quotes { quote.close == @closes.numbers[row] } by {
    floats.converts_exactly(@closes.numbers[row])
  }

  for at, declared in @splits {
    invariant every row, quote in quotes {
      is_done = at > 0 and row <= @splits[at - 1].row
      quote.day == days[row]
        and quote.close == @closes.numbers[row]
        and quote.split == if is_done { @split_on(row) } else { history.no_split }
    }

    quotes[declared.row].split = declared.split
  }

  fund = History(quotes)
  prove every row in 1..quotes.size {
    @is_followed_on(row, fund.worth(row - 1), fund.worth(row))
  } by {
    shares_follow_closes(self, row, fund.shares_held(row - 1), fund.shares_held(row))
  }

  fund
}

// The splits divide the rows into eras. This is the first row of one, or the end of the last.
fn Prices.start_of(self, era: Size) -> Size {
  if era == 0 { 0 } else { @splits.get(era - 1)?.row else @closes.size }
}

spec fn Prices.era_of(self, row: Int) -> Size {
  opaque

  claim result <= @splits.size
  claim every at, declared in @splits { (declared.row <= row) == (at < result) }

  @splits.find_where(declared => declared.row > row) else @splits.size
}

spec fn is_product(value: F64, close: u64, count: Int) -> Bool {
  close <= floats.limit
    and 1 <= count <= floats.limit
    and identical(value, if count > 1 { F64(Int(close)) * F64(count) } else { F64(Int(close)) })
}

// What a holding is worth on each row, as whole numbers. It's none if a float can't hold them all
// exactly. The list has room for `spare` more.
pub fn Prices.values(self, spare: Size) -> List<F64>? {
  claim if result is some(values) { values.size == @closes.size and floats.are_values(values) }
  claim if result is some(values) and floats.are_exact() { @give(floats.wholes(values)) }

  most = floats.limit / Int(@closes.highest)
  shares = try shares_by_era(@splits.map(declared => declared.split), most)
  var values = @closes.floats(spare)
  spec closes = @closes.numbers
  for era, count in shares {
    invariant every row, value in values {
      is_product(value, closes[row], if @era_of(row) < era { shares[@era_of(row)] } else { 1 })
    }

    (start, end) = (@start_of(era), @start_of(era + 1))
    if count > 1 { multiply(edit values[start..end], F64(count)) }
  }

  prove every row, value in values {
    floats.is_value(value)
      and (not floats.are_exact() or floats.whole(value) == closes[row] * shares[@era_of(row)])
  } by {
    floats.converts_exactly(closes[row])
    product_grows(closes[row], shares[@era_of(row)], @closes.highest, most)
    floats.multiplies_exactly(closes[row], shares[@era_of(row)])
  }

  prove every row in 1..values.size {
    not floats.are_exact()
      or @is_followed_on(row, floats.whole(values[row - 1]), floats.whole(values[row]))
  } by {
    era = @era_of(row - 1)
    prove if @splits.get(era)?.row == row {
      @era_of(row) == era + 1 and @split_on(row) == @splits[era].split
    } else {
      @era_of(row) == era and @split_on(row) == history.no_split
    }

    shares_follow_closes(self, row, shares[era], shares[@era_of(row)])
  }

  values
}

simd fn multiply(edit values: [F64], by: F64) {
  claim every at, value in values { identical(value, (old values)[at] * by) }

  for edit value in values { value *= by }
}

// The holding's shares before and after each split, unless there would be more than `most`.
fn shares_by_era(splits: [Split], most: Int) -> List<Int>? {
  claim if result is some(shares) {
    shares.size == splits.size + 1
      and every count in shares { 1 <= count <= most }
      and every era, split in splits {
        shares[era + 1] * split.given == shares[era] * split.received
      }
  }

  var shares: List<Int> = [1]
  for split in splits {
    // If the split would leave part of a share, the holding was larger from the start.
    held = try shares[shares.size - 1].checked_mul(split.received)
    common = held.gcd(split.given)
    if common < split.given {
      for edit count in shares { count = try count.checked_mul(split.given / common) }
    }

    shares.push(held / common)
  }

  if shares.all(count => count <= most) { shares } else { none }
}
