// A fund's price history, and the exact value on each row of a holding that's kept throughout.
//
// Prices are never adjusted for splits, since that would round them. The splits divide the history
// into eras, in each of which the holding has a fixed, whole number of shares. Rows of one era
// compare by their closes alone, and only a comparison across a split needs big integers.
import big
import time { DayNumber }

pub type Price = Decimal(8)

// A closing price, in Price's units. The limit, a price of 90 million, is just under 2^53, so that
// a vector of floats holds every close exactly.
pub type Close = Int where 1 <= it <= 9_000_000_000_000_000

pub type ShareCount = u32 where it >= 1

// Holders get `received` shares in place of each `given` that they had.
pub data Split { received: ShareCount, given: ShareCount }

pub const no_split = Split { received: 1, given: 1 }

// One line of a price file. Its close is the first one after its split.
pub data Quote { day: DayNumber, close: Close, split: Split = no_split }

pub type History {
  pub readonly days: List<DayNumber>,
  pub readonly closes: List<Close>,
  eras: List<u32>,  // for each row, its index in `shares`
  shares: List<big.Integer>,
}
  claim @days.size == @closes.size and @eras.size == @closes.size
  claim every era in @eras { era < @shares.size }
  claim every row in 0..@eras.size {
    every earlier in 0..row { @eras[earlier] <= @eras[row] }
  }
  claim every count in @shares { count.value() > 0 }

pub fn History.size(self) -> Size { @closes.size }

pub spec fn History.shares_held(self, row: Int) -> Int {
  claim result > 0

  if 0 <= row < @closes.size { @shares[@eras[row]].value() } else { 1 }
}

// What the holding is worth on a row.
pub spec fn History.worth(self, row: Int) -> Int {
  claim result > 0

  if 0 <= row < @closes.size { @closes[row] * @shares_held(row) } else { 1 }
}

pub spec fn History.worths(self) -> [Int] {
  opaque

  claim result.size == @size() and every row in 0..@size() { result[row] == @worth(row) }

  range_list(0, @size()).map(row => @worth(row))
}

pub fn History.new(quotes: [Quote]) -> History {
  claim result.size() == quotes.size
  claim every row, quote in quotes {
    result.days[row] == quote.day and result.closes[row] == quote.close
  }

  // The holding's shares change by each declared split, and by nothing else.
  claim every row in 1..quotes.size {
    result.shares_held(row) * quotes[row].split.given
      == result.shares_held(row - 1) * quotes[row].split.received
  }

  // A price that moved only by its split is neither a loss nor a gain.
  claim every row in 1..quotes.size {
    split = quotes[row].split
    if quotes[row].close * split.received == quotes[row - 1].close * split.given {
      result.worth(row) == result.worth(row - 1)
    }
  }

  var eras = List<u32>(), splits = List<Split>()
  for at, quote in quotes {
    invariant eras.size == at and (at == 0 or eras[at - 1] == splits.size)
    invariant every era in eras { era <= splits.size }
    invariant every row in 1..at {
      if quotes[row].split.received == quotes[row].split.given {
        eras[row] == eras[row - 1]
      } else {
        eras[row] == eras[row - 1] + 1 and splits[eras[row - 1]] == quotes[row].split
      }
    }

    if quote.split.received != quote.split.given { splits.push(quote.split) }
    eras.push(u32(splits.size))
  }

  History {
    days: quotes.map(quote => quote.day),
    closes: quotes.map(quote => quote.close),
    eras,
    shares: shares_by_era(splits),
  }
}

// The holding starts with the product of every `given`, so that no split leaves part of a share.
fn shares_by_era(splits: [Split]) -> List<big.Integer> {
  claim result.size == splits.size + 1
  claim every count in result { count.value() > 0 }
  claim every era, split in splits {
    result[era + 1].value() * split.given == result[era].value() * split.received
  }

  one = big.Integer.from_int(1)
  var still_to_give = List.filled(splits.size + 1, one)
  for era in reverse 0..splits.size {
    invariant every count in still_to_give { count.value() > 0 }
    invariant every later in era..splits.size {
      still_to_give[later].value() == still_to_give[later + 1].value() * splits[later].given
    }

    still_to_give[era] = still_to_give[era + 1].mul_int(splits[era].given)
  }

  var shares: List<big.Integer> = [still_to_give[0]], received = one
  for era, split in splits {
    invariant shares.size == era + 1 and received.value() > 0
    invariant shares[era].value() == received.value() * still_to_give[era].value()
    invariant every past in 0..era {
      shares[past + 1].value() * splits[past].given == shares[past].value() * splits[past].received
    }

    received = received.mul_int(split.received)
    shares.push(received.mul(still_to_give[era + 1]))
  }

  shares
}

pub spec fn History.has_no_split(self, start: Int, end: Int) -> Bool {
  every row in start..end { @shares_held(row) == @shares_held(start) }
}

pub fn History.is_same_era(self, a: Size, b: Size) -> Bool {
  claim if result {
    @shares_held(a) == @shares_held(b) and @has_no_split(a, b + 1)
  }

  @eras[a] == @eras[b]
}

pub fn History.value(self, row: Size) -> big.Integer {
  claim result.value() == @worth(row)

  @shares[@eras[row]].mul_int(@closes[row])
}

pub fn History.is_below(self, a: Size, b: Size) -> Bool {
  claim result == (@worth(a) < @worth(b))

  if @is_same_era(a, b) { @closes[a] < @closes[b] } else { @value(a).compare(@value(b)) < 0 }
}

// Keeps just the rows of `days`, which have to be among its own, and in the same order. A split on
// a row that's dropped still counts.
pub fn History.on_days(self, days: [DayNumber]) -> History {
  claim result.days == days
  claim every at, day in days {
    any row in 0..@size() { @days[row] == day and result.worth(at) == @worth(row) }
  }

  rows = positions(days, @days)
  History {
    days,
    closes: rows.map(row => @closes[row]),
    eras: rows.map(row => @eras[row]),
    shares: @shares,
  }
}

fn positions(wanted: [DayNumber], days: [DayNumber]) -> List<Size> {
  claim result.size == wanted.size
  claim every at, row in result { row < days.size and days[row] == wanted[at] }
  claim every at, row in result {
    every earlier in 0..at { result[earlier] <= row }
  }

  var rows = List<Size>(), next: Size = 0
  for day in wanted {
    while days[next] != day { next += 1 }
    rows.push(next)
  }

  rows
}
