// Finds a period's deepest and longest declines by joining a series' block summaries.
//
// A leg runs from a block that has a new high to the next block that gets back there. Joining its
// summaries shows how deep a decline that begins in its first block can be, and its dates show how
// long. Only if that could beat what's been found are its first and last blocks read row by row.
import time { DayNumber }
import ./episodes { Episode, Episodes }
import ./loss { Move }
import ./series { Series, block_size, higher, lower }
import ./summary { Stretch }

// Asks for the `count` deepest declines that are deeper than `floor`, and the longest if it wasn't
// over within `patience` days.
pub data Wanted { count: Size, floor: Move, patience: Size? } where count > 0

// `last` is the row of the recovery, or the period's last row if there wasn't one.
type Dip { move: Move, peak: Size, last: Size, has_recovered: Bool }

inline fn Dip.is_milder(self, other: Dip) -> Bool {
  if @peak > other.peak { not @move.is_deeper(other.move) } else { other.move.is_deeper(@move) }
}

// Of two declines that have lasted as many days, one that isn't over is the longer.
inline fn length(days: Int, has_recovered: Bool) -> Int { 2 * days + Int(not has_recovered) }

// The best so far, and what the next has to beat. Declines come in order, so a tie loses.
type Found { count: Size, deepest: Heap<Dip>, floor: Move, longest: Dip? = none, length: Int }

inline fn Found.add(edit self, dip: Dip, days: [DayNumber]) {
  if dip.move.is_deeper(@floor) { @add_deep(dip) }
  lasted = length(days[dip.last] - days[dip.peak], dip.has_recovered)
  if lasted > @length and dip.move.after < dip.move.before { (@longest, @length) = (dip, lasted) }
}

// The mildest of those that are kept is on top, ready to give way.
inline fn Found.add_deep(edit self, dip: Dip) {
  if @deepest.size < @count {
    @deepest.push(dip, (a, b) => a.is_milder(b))
  } else {
    _ = @deepest.replace_first(dip, (a, b) => a.is_milder(b))
  }

  if @deepest.size == @count and @deepest.peek() is some(mildest) { @floor = mildest.move }
}

// `days` has the day of each of the series' rows.
pub simd fn episodes(fund: Series, days: [DayNumber], period: Stretch, wanted: Wanted) -> Episodes {
  var found = Found {
    count: wanted.count,
    deepest: Heap(),
    floor: wanted.floor,
    length: wanted.patience.map(limit => length(limit, true)) else Int.max_value(),
  }

  last_block = (period.end - 1) / block_size
  var block = period.start / block_size, earlier_high = 0.0
  var high = highest(fund.values[period.start..min(period.end, (block + 1) * block_size)])
  while block < last_block {
    // The last block ends any leg, since its summary may cover rows that are after the period.
    var next = block + 1, low = high
    while next < last_block and fund.highs[next] < high {
      low = lower(low, fund.lows[next])
      next += 1
    }

    leg_end = min((next + 1) * block_size, period.end)
    crossing = Move { before: high, after: lower(low, fund.lows[next]) }
    is_long = length(days[leg_end - 1] - days[block * block_size], false) > found.length
    if is_long | crossing.is_deeper(found.floor) | fund.fall(block).is_deeper(found.floor) {
      start = max(fund.first_up_to(block, earlier_high), period.start)
      (peak, first_low) = found.scan(fund.values[..(block + 1) * block_size], days, start)
      back = min(fund.first_up_to(next, high), period.end)
      after = lower(lower(first_low, low), lowest(fund.values[next * block_size..back], high))
      found.add(
        Dip {
          move: Move { before: high, after },
          peak,
          last: min(back, period.end - 1),
          has_recovered: back < period.end,
        },
        days,
      )
    }

    (block, earlier_high, high) = (next, high, fund.highs[next])
  }

  start = max(fund.first_up_to(block, earlier_high), period.start)
  if start < period.end
      and (fund.fall(block).is_deeper(found.floor)
        or length(days[period.end - 1] - days[start], false) > found.length) {
    (peak, after) = found.scan(fund.values[..period.end], days, start)
    found.add(
      Dip {
        move: Move { before: fund.values[peak], after },
        peak,
        last: period.end - 1,
        has_recovered: false,
      },
      days,
    )
  }

  var deepest = List<Episode>()
  deepest.reserve_exact(found.deepest.size)
  while found.deepest.pop((a, b) => a.is_milder(b)) is some(dip) {
    deepest.push(dip.episode(fund, days))
  }

  deepest.reverse()
  Episodes { deepest, longest: found.longest.map(dip => dip.episode(fund, days)) }
}

// Adds the declines that begin from row `start`, which is a new high, and end within `values`.
// Returns the row of the last high, and the lowest value from there on.
inline fn Found.scan(edit self, values: [F64], days: [DayNumber], start: Size) -> (Size, F64) {
  var peak = start, high = values[start], low = high
  for row in start + 1..values.size {
    value = values[row]
    if value < high {
      low = lower(low, value)
    } else {
      @add(
        Dip { move: Move { before: high, after: low }, peak, last: row, has_recovered: true },
        days,
      )
      (peak, high, low) = (row, value, value)
    }
  }

  (peak, low)
}

inline fn lowest(values: [F64], ceiling: F64) -> F64 {
  var low = ceiling
  for value in values { low = lower(low, value) }
  low
}

inline fn highest(values: [F64]) -> F64 {
  var high = 0.0
  for value in values { high = higher(value, high) }

  high
}

inline fn Dip.episode(self, fund: Series, days: [DayNumber]) -> Episode {
  Episode {
    loss: :floats(@move),
    peak: i32(days[@peak]),
    trough: i32(days[fund.trough(@peak, @move.after)]),
    last: i32(days[@last]),
    has_recovered: @has_recovered,
  }
}
