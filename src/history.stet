// A fund's price history, and the exact value on each row of a holding that's kept throughout.
//
// Prices are never adjusted for splits or dividends, since that would round them. Those divide the
// history into eras, in each of which the holding has a fixed, whole number of shares. Rows of one
// era compare by their closes alone, and only a comparison across eras needs big integers.
import time { DayNumber }
import ./shares { Bounds, Ratio, Shares }

pub type Price = Decimal(8)

// A closing price, in Price's units. The limit, a price of 90 million, is just under 2^53, so that
// a vector of floats holds every close exactly.
pub type Close = Int where 1 <= it <= 9_000_000_000_000_000

pub type ShareCount = u32 where it >= 1

// Holders get `received` shares in place of each `given` that they had.
pub data Split { received: ShareCount, given: ShareCount }

pub const no_split = Split { received: 1, given: 1 }

// The cash that's paid for each share, in the same unit as a close. 0 is no dividend.
pub type Dividend = Int where 0 <= it <= 9_000_000_000_000_000

// One line of a price file. Its close is the first one after its split, and without its dividend.
pub data Quote { day: DayNumber, close: Close, split: Split = no_split, dividend: Dividend = 0 }

fn Quote.starts_era(self) -> Bool { @split.received != @split.given or @dividend > 0 }

// The shares are split, and then each one's dividend buys more at the close.
fn Quote.change_in_shares(self) -> Ratio {
  claim result.is_between(@split.given * @close, @split.received * (@close + @dividend))

  common = @close.gcd(@dividend)
  (close, dividend) = (@close / common, @dividend / common)
  Ratio(@split.given, @split.received).times(Ratio(close, close + dividend))
}

pub type History {
  pub readonly days: List<DayNumber>,
  pub readonly closes: List<Close>,
  eras: List<u32>,  // one for each row
  shares: Shares,
}
  claim @days.size == @closes.size and @eras.size == @closes.size
  claim every era in @eras { era <= @shares.changes.size }
  claim every row in 0..@eras.size {
    every earlier in 0..row { @eras[earlier] <= @eras[row] }
  }

pub fn History.size(self) -> Size { @closes.size }

pub spec fn History.shares_held(self, row: Int) -> Int {
  claim result > 0

  if 0 <= row < @closes.size { @shares.held(@eras[row]) } else { 1 }
}

// What the holding is worth on a row.
pub spec fn History.worth(self, row: Int) -> Int {
  claim result > 0

  if 0 <= row < @closes.size { @closes[row] * @shares_held(row) } else { 1 }
}

pub spec fn History.worths(self) -> [Int] {
  opaque

  claim result.size == @size() and every row in 0..@size() { result[row] == @worth(row) }

  range_list(0, @size()).map(row => @worth(row))
}

pub fn History.new(quotes: [Quote]) -> History {
  claim result.size() == quotes.size
  claim every row, quote in quotes {
    result.days[row] == quote.day and result.closes[row] == quote.close
  }

  // The holding's shares change by each declared split and dividend, and by nothing else.
  claim every row in 1..quotes.size {
    Quote { close, split, dividend, .. } = quotes[row]
    result.shares_held(row) * split.given * close
      == result.shares_held(row - 1) * split.received * (close + dividend)
  }

  // A price that moved only by its split and its dividend is neither a loss nor a gain.
  claim every row in 1..quotes.size {
    Quote { close, split, dividend, .. } = quotes[row]
    if (close + dividend) * split.received == quotes[row - 1].close * split.given {
      result.worth(row) == result.worth(row - 1)
    }
  }

  var eras = List<u32>(), starts = List<Quote>()
  for at, quote in quotes {
    invariant eras.size == at and (at == 0 or eras[at - 1] == starts.size)
    invariant every era in eras { era <= starts.size }
    invariant every row in 1..at {
      if quotes[row].starts_era() {
        eras[row] == eras[row - 1] + 1 and starts[eras[row - 1]] == quotes[row]
      } else {
        eras[row] == eras[row - 1]
      }
    }

    if quote.starts_era() { starts.push(quote) }
    eras.push(u32(starts.size))
  }

  fund = History {
    days: quotes.map(quote => quote.day),
    closes: quotes.map(quote => quote.close),
    eras,
    shares: Shares(starts.map(quote => quote.change_in_shares())),
  }

  prove every row in 1..quotes.size {
    quotes[row].takes(fund.shares_held(row - 1), fund.shares_held(row))
  } by {
    (before, after) = (fund.shares_held(row - 1), fund.shares_held(row))
    if quotes[row].starts_era() {
      shares_follow(quotes[row], fund.shares.changes[fund.eras[row - 1]], before, after)
    }
  }

  prove every row in 1..quotes.size {
    Quote { close, split, dividend, .. } = quotes[row]
    if (close + dividend) * split.received == quotes[row - 1].close * split.given {
      fund.worth(row) == fund.worth(row - 1)
    }
  } by {
    (before, after) = (fund.shares_held(row - 1), fund.shares_held(row))
    value_is_kept(quotes[row], quotes[row - 1].close, before, after)
  }

  fund
}

spec fn Quote.takes(self, before: Int, after: Int) -> Bool {
  after * @split.given * @close == before * @split.received * (@close + @dividend)
}

proof fn shares_follow(quote: Quote, change: Ratio, before: Int, after: Int) {
  require change.is_between(before, after)
  require change.is_between(
    quote.split.given * quote.close,
    quote.split.received * (quote.close + quote.dividend),
  )
  claim quote.takes(before, after)
}

proof fn value_is_kept(quote: Quote, previous: Int, before: Int, after: Int) {
  require quote.takes(before, after)
  claim if (quote.close + quote.dividend) * quote.split.received == previous * quote.split.given {
    quote.close * after == previous * before
  }
}

// Whether no split or dividend changes the holding's shares within these rows.
pub spec fn History.has_fixed_shares(self, start: Int, end: Int) -> Bool {
  every row in start..end { @shares_held(row) == @shares_held(start) }
}

pub fn History.is_same_era(self, a: Size, b: Size) -> Bool {
  claim if result {
    @shares_held(a) == @shares_held(b) and @has_fixed_shares(a, b + 1)
  }

  @eras[a] == @eras[b]
}

// How the holding's value changed from one row to another. It takes longer the more eras they span.
pub fn History.change(self, from: Size, to: Size) -> Ratio {
  claim result.is_between(@worth(from), @worth(to))

  @shares.change(@eras[from], @eras[to]).times(Ratio(@closes[from], @closes[to]))
}

pub spec fn History.unit(self) -> Int { @shares.unit() }

fn History.bounds(self, row: Size) -> Bounds {
  claim result.hold(@worth(row), @unit())

  @shares.worth_at(@eras[row], @closes[row])
}

// Bounds the product of two rows' values.
pub fn History.product_bounds(self, a: Size, b: Size) -> Bounds {
  claim result.hold(@worth(a) * @worth(b), @unit() * @unit())

  (first, second) = (@bounds(a), @bounds(b))
  proof shares.products_are_held(first, second, @worth(a), @worth(b), @unit())
  first.times(second)
}

pub fn History.is_below(self, a: Size, b: Size) -> Bool {
  claim result == (@worth(a) < @worth(b))

  if @is_same_era(a, b) { return @closes[a] < @closes[b] }
  if @bounds(a).is_below(@bounds(b)) is some(answer) { return answer }
  exact = @change(a, b)
  exact.before.compare(exact.after) < 0
}

// Keeps just the rows of `days`, which have to be among its own, and in the same order. A split or
// a dividend on a row that's dropped still counts.
pub fn History.on_days(self, days: [DayNumber]) -> History {
  claim result.days == days
  claim every at, day in days {
    any row in 0..@size() { @days[row] == day and result.worth(at) == @worth(row) }
  }

  rows = positions(days, @days)
  History {
    days,
    closes: rows.map(row => @closes[row]),
    eras: rows.map(row => @eras[row]),
    shares: @shares,
  }
}

fn positions(wanted: [DayNumber], days: [DayNumber]) -> List<Size> {
  claim result.size == wanted.size
  claim every at, row in result { row < days.size and days[row] == wanted[at] }
  claim every at, row in result {
    every earlier in 0..at { result[earlier] <= row }
  }

  var rows = List<Size>(), next: Size = 0
  for day in wanted {
    while days[next] != day { next += 1 }
    rows.push(next)
  }

  rows
}
