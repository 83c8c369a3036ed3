// What's kept of a price file until it's measured.
import time { DayNumber }
import ./dates { Calendar, Dates, Key }
import ./floats
import ./history { Dividend, History, Quote, Split }
import ./packed { Packed }

// What a row declares beside its close.
pub data Event { row: Size, split: Split, dividend: Dividend = 0 }

// A file's rows, in order of date. The closes and dividends may be in any one unit, since only
// their ratios matter. Only the first `size` keys and closes count, so that the lists can be
// reused.
pub data Table {
  size: Size = 0,
  keys: List<Key> = [],
  closes: List<u64> = [],
  events: List<Event> = [],
  gives_dividends: Bool = false,  // in its closes, or in a column, even an empty one
}

pub spec fn Table.is_filled(self) -> Bool { @size <= @keys.size and @size <= @closes.size }

pub fn Table.new(quotes: [Quote]) -> Table {
  claim result.size == quotes.size and result.is_filled()
  claim every row, quote in quotes {
    dates.spells(result.keys[row], quote.day)
      and result.closes[row] == quote.close
      and ((quote.split == history.no_split and quote.dividend == 0)
        or result.events.has(Event { row, split: quote.split, dividend: quote.dividend }))
  }

  claim every declared in result.events {
    quotes.get(declared.row) is some(quote)
      and quote.split == declared.split
      and quote.dividend == declared.dividend
  }

  var events = List<Event>()
  for row, quote in quotes {
    if quote.split != history.no_split or quote.dividend > 0 {
      events.push(Event { row, split: quote.split, dividend: quote.dividend })
    }
  }

  Table {
    size: quotes.size,
    keys: quotes.map(quote => dates.key_of(quote.day)),
    closes: quotes.map(quote => u64(quote.close)),
    events,
  }
}

// Turns the rows around if the newest comes first.
pub simd fn Table.put_oldest_first(edit self) {
  require @size > 0
  spec before = old self
  claim if before.is_filled() and before.keys[0] > before.keys[before.size - 1] {
    @mirrors(before)
  } else {
    self == before
  }

  if @keys[0] <= @keys[@size - 1] { return }
  @keys[..@size].reverse()
  @closes[..@size].reverse()
  @events.reverse()
  for edit declared in @events { declared.row = @size - 1 - declared.row }
}

// Whether it has just the other's rows, last first, each with its own close and event.
spec fn Table.mirrors(self, other: Table) -> Bool {
  @size == other.size
    and @is_filled()
    and other.is_filled()
    and @keys[..@size] == other.keys[..@size].reversed()
    and @closes[..@size] == other.closes[..@size].reversed()
    and @events.size == other.events.size
    and every at, declared in @events {
      was = other.events[@events.size - 1 - at]
      declared.split == was.split
        and declared.dividend == was.dividend
        and declared.row == @size - 1 - was.row
    }
}

pub type Prices {
  pub readonly dates: Dates,
  pub readonly closes: Packed,
  pub readonly events: List<Event>,
  pub readonly gives_dividends: Bool,
}
  claim @dates.all.size == @closes.size and are_in_order(@events, @closes.size)

spec fn are_in_order(events: [Event], size: Int) -> Bool {
  every at, declared in events {
    declared.row < size and every earlier in 0..at { events[earlier].row < declared.row }
  }
}

// Whether these have every row of the table, in order of date, each with its own close and event.
pub spec fn Prices.keep(self, rows: Table) -> Bool {
  rows.is_filled()
    and dates.spell(rows.keys[..rows.size], @dates.all)
    and dates.is_rising(@dates.all)
    and @closes.numbers == rows.closes[..rows.size]
    and @events == rows.events
}

// Returns none unless the keys are rising, and are real dates'.
pub fn Prices.new(rows: Table, calendar: Calendar) -> Prices? {
  claim if result is some(prices) {
    prices.keep(rows) and prices.dates.calendar_days == calendar.days
  }

  var next: Size = 0
  for declared in rows.events {
    if not next <= declared.row < rows.size { panic("a reader gives the events in order of row") }
    next = declared.row + 1
  }

  Prices {
    dates: try Dates(rows.keys[..rows.size], calendar),
    closes: Packed(rows.closes[..rows.size]),
    events: rows.events,
    gives_dividends: rows.gives_dividends,
  }
}

pub spec fn Prices.split_on(self, row: Int) -> Split {
  opaque

  claim every declared in @events { declared.row != row or result == declared.split }
  claim result == history.no_split or any declared in @events { declared.row == row }

  if @events.find_where(declared => declared.row == row) is some(at) {
    @events[at].split
  } else {
    history.no_split
  }
}

pub spec fn Prices.dividend_on(self, row: Int) -> Dividend {
  opaque

  claim every declared in @events { declared.row != row or result == declared.dividend }
  claim result == 0 or any declared in @events { declared.row == row }

  if @events.find_where(declared => declared.row == row) is some(at) {
    @events[at].dividend
  } else {
    0
  }
}

// Rules 3 and 9: from the row before, the value is multiplied by (close + dividend) / previous
// close, and by the row's split.
pub spec fn Prices.is_followed_on(self, row: Int, before: Int, after: Int) -> Bool {
  opaque
  (closes, split) = (@closes.numbers, @split_on(row))
  0 < row < closes.size
    and after * closes[row - 1] * split.given
      == before * (closes[row] + @dividend_on(row)) * split.received
}

// Whether a holding that's kept throughout is worth this on each row, in some unit.
pub spec fn Prices.give(self, worth: [Int]) -> Bool {
  worth.size == @closes.size
    and (every value in worth { value > 0 })
    and every row in 1..worth.size { @is_followed_on(row, worth[row - 1], worth[row]) }
}

// A price that moved only by its split is neither a loss nor a gain.
pub proof fn a_split_changes_nothing(prices: Prices, worth: [Int], row: Int) {
  spec closes = prices.closes.numbers
  spec split = prices.split_on(row)

  require prices.give(worth), 0 < row < worth.size, prices.dividend_on(row) == 0
  require closes[row] * split.received == closes[row - 1] * split.given

  claim worth[row] == worth[row - 1]
}

// Nor is one that only dropped by its dividends and splits, over any number of rows. So it doesn't
// matter which of those between are left out.
pub proof fn dividends_change_nothing(prices: Prices, worth: [Int], first: Int, last: Int) {
  spec closes = prices.closes.numbers

  require prices.give(worth), 0 <= first <= last < worth.size
  require every row in first + 1..last + 1 {
    (closes[row] + prices.dividend_on(row)) * prices.split_on(row).received
      == closes[row - 1] * prices.split_on(row).given
  }

  claim worth[last] == worth[first]

  if first < last { dividends_change_nothing(prices, worth, first, last - 1) }
}

proof fn shares_follow_closes(prices: Prices, row: Int, before: Int, after: Int) {
  spec closes = prices.closes.numbers
  spec split = prices.split_on(row)

  require 0 < row < closes.size
  require after * split.given * closes[row]
    == before * split.received * (closes[row] + prices.dividend_on(row))

  claim prices.is_followed_on(row, closes[row - 1] * before, closes[row] * after)
}

pub fn Prices.history(self, days: [DayNumber]) -> History {
  claim @give(result.worths())
  claim if days.size == @closes.size { result.days == days }

  closes = @closes.floats(0)
  var quotes =
    List.filled_by(closes.size, row => Quote { day: days[row], close: floats.integer(closes[row]) })

  prove every row, quote in quotes { quote.close == @closes.numbers[row] } by {
    floats.converts_exactly(@closes.numbers[row])
  }

  for at, declared in @events {
    invariant every row, quote in quotes {
      is_done = at > 0 and row <= @events[at - 1].row
      quote.day == days[row]
        and quote.close == @closes.numbers[row]
        and quote.split == if is_done { @split_on(row) } else { history.no_split }
        and quote.dividend == if is_done { @dividend_on(row) } else { 0 }
    }

    quotes[declared.row].split = declared.split
    quotes[declared.row].dividend = declared.dividend
  }

  fund = History(quotes)
  prove every row in 1..quotes.size {
    @is_followed_on(row, fund.worth(row - 1), fund.worth(row))
  } by {
    shares_follow_closes(self, row, fund.shares_held(row - 1), fund.shares_held(row))
  }

  fund
}

// The events divide the rows into eras. This is the first row of one, or the end of the last.
fn Prices.start_of(self, era: Size) -> Size {
  if era == 0 { 0 } else { @events.get(era - 1)?.row else @closes.size }
}

spec fn Prices.era_of(self, row: Int) -> Size {
  opaque

  claim result <= @events.size
  claim every at, declared in @events { (declared.row <= row) == (at < result) }

  @events.find_where(declared => declared.row > row) else @events.size
}

spec fn is_product(value: F64, close: u64, count: Int) -> Bool {
  close <= floats.limit
    and 1 <= count <= floats.limit
    and identical(value, if count > 1 { F64(Int(close)) * F64(count) } else { F64(Int(close)) })
}

// What a holding is worth on each row, as whole numbers. It's none if a float can't hold them all
// exactly, or if there's a dividend, since even a few of those outgrow one. The list has room for
// `spare` more.
pub fn Prices.values(self, spare: Size) -> List<F64>? {
  claim if result is some(values) { values.size == @closes.size and floats.are_values(values) }
  claim if result is some(values) and floats.are_exact() { @give(floats.wholes(values)) }

  if @events.any(declared => declared.dividend > 0) { return none }
  most = floats.limit / Int(@closes.highest)
  shares = try shares_by_era(@events.map(declared => declared.split), most)
  var values = @closes.floats(spare)
  spec closes = @closes.numbers
  for era, count in shares {
    invariant every row, value in values {
      is_product(value, closes[row], if @era_of(row) < era { shares[@era_of(row)] } else { 1 })
    }

    (start, end) = (@start_of(era), @start_of(era + 1))
    if count > 1 { multiply(edit values[start..end], F64(count)) }
  }

  prove every row, value in values {
    floats.is_value(value)
      and (not floats.are_exact() or floats.whole(value) == closes[row] * shares[@era_of(row)])
  } by {
    floats.converts_exactly(closes[row])
    product_grows(closes[row], shares[@era_of(row)], @closes.highest, most)
    floats.multiplies_exactly(closes[row], shares[@era_of(row)])
  }

  prove every row in 1..values.size {
    not floats.are_exact()
      or @is_followed_on(row, floats.whole(values[row - 1]), floats.whole(values[row]))
  } by {
    era = @era_of(row - 1)
    prove if @events.get(era)?.row == row {
      @era_of(row) == era + 1 and @split_on(row) == @events[era].split
    } else {
      @era_of(row) == era and @split_on(row) == history.no_split
    }

    shares_follow_closes(self, row, shares[era], shares[@era_of(row)])
  }

  values
}

simd fn multiply(edit values: [F64], by: F64) {
  claim every at, value in values { identical(value, (old values)[at] * by) }

  for edit value in values { value *= by }
}

// The holding's shares before and after each split, unless there would be more than `most`.
fn shares_by_era(splits: [Split], most: Int) -> List<Int>? {
  claim if result is some(shares) {
    shares.size == splits.size + 1
      and every count in shares { 1 <= count <= most }
      and every era, split in splits {
        shares[era + 1] * split.given == shares[era] * split.received
      }
  }

  var shares: List<Int> = [1]
  for split in splits {
    // If the split would leave part of a share, the holding was larger from the start.
    held = try shares[shares.size - 1].checked_mul(split.received)
    common = held.gcd(split.given)
    if common < split.given {
      for edit count in shares { count = try count.checked_mul(split.given / common) }
    }

    shares.push(held / common)
  }

  if shares.all(count => count <= most) { shares } else { none }
}
