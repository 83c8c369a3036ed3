// Finds a period's deepest and longest declines by joining a series' block summaries.
//
// A leg runs from a block that has a new high to the next block that gets back there. Joining its
// summaries shows how deep the decline from that high can be, and its dates show how long. Only if
// that could beat what's been found are its first and last blocks looked into. The declines that
// begin and end within one block come last, since by then few blocks are deep enough to matter.
import time { DayNumber }
import ./episodes { Episode, Episodes }
import ./loss { Move }
import ./series { Series, block_size, higher, lower }
import ./summary { Stretch }

// Asks for the `count` deepest declines that are deeper than `floor`, and the longest if it wasn't
// over within `patience` days.
pub data Wanted { count: Size, floor: Move, patience: Size? } where count > 0

// `last` is the row of the recovery, or the period's last row if there wasn't one.
type Dip { move: Move, peak: Size, last: Size, has_recovered: Bool }

inline fn Dip.is_milder(self, other: Dip) -> Bool {
  if @peak > other.peak { not @move.is_deeper(other.move) } else { other.move.is_deeper(@move) }
}

// Of two declines that have lasted as many days, one that isn't over is the longer.
inline fn length(days: Int, has_recovered: Bool) -> Int { 2 * days + Int(not has_recovered) }

// The best so far, and what the next has to reach. Of two that tie, the earlier is the better.
type Found { count: Size, deepest: Heap<Dip>, floor: Move, longest: Dip? = none, length: Int }

inline fn Found.may_take_fall(self, move: Move) -> Bool {
  (move.after < move.before) & (not @floor.is_deeper(move))
}

// Whether a decline that lies between these rows could be the longest.
inline fn Found.may_take_span(self, days: [DayNumber], first: Size, last: Size) -> Bool {
  @length < Int.max_value() and length(days[last] - days[first], false) >= @length
}

inline fn Found.add(edit self, dip: Dip, days: [DayNumber]) {
  if dip.move.after == dip.move.before { return }
  if not @floor.is_deeper(dip.move) { @add_deep(dip) }
  if @length == Int.max_value() { return }
  lasted = length(days[dip.last] - days[dip.peak], dip.has_recovered)
  if lasted > @length or (lasted == @length and @longest is some(best) and dip.peak < best.peak) {
    (@longest, @length) = (dip, lasted)
  }
}

// The mildest of those that are kept is on top, ready to give way.
inline fn Found.add_deep(edit self, dip: Dip) {
  if @deepest.size < @count {
    if dip.move.is_deeper(@floor) { @deepest.push(dip, (a, b) => a.is_milder(b)) }
  } else if @deepest.peek() is some(mildest) and mildest.is_milder(dip) {
    _ = @deepest.replace_first(dip, (a, b) => a.is_milder(b))
  }

  if @deepest.size == @count and @deepest.peek() is some(mildest) { @floor = mildest.move }
}

// A block whose `high` is a new one for the period, where the high had been `earlier_high`.
type Climb { block: Size, earlier_high: F64, high: F64 }

// `days` has the day of each of the series' rows.
pub simd fn episodes(fund: Series, days: [DayNumber], period: Stretch, wanted: Wanted) -> Episodes {
  var found = Found {
    count: wanted.count,
    deepest: Heap(),
    floor: wanted.floor,
    length: wanted.patience.map(limit => length(limit, true)) else Int.max_value(),
  }

  (first_block, last_block) = (period.start / block_size, (period.end - 1) / block_size)
  var climbs = List<Climb>()
  climbs.reserve_exact(min(last_block - first_block + 1, 64))
  var climb = Climb {
    block: first_block,
    earlier_high: 0.0,
    high: fund.high_in(first_block, period.start, period.end),
  }

  loop {
    // The last block's summary may cover rows that are after the period.
    var next = climb.block + 1, low = climb.high
    while next < last_block and fund.highs[next] < climb.high {
      low = lower(low, fund.lows[next])
      next += 1
    }

    found.add_leg(fund, days, period, climb, low, min(next, last_block))
    climbs.push(climb)
    if next > last_block { break }
    high = if next < last_block {
      fund.highs[next]
    } else {
      fund.high_in(next, period.start, period.end)
    }

    if high < climb.high { break }
    climb = Climb { block: next, earlier_high: climb.high, high }
  }

  for each_climb in climbs { found.add_within(fund, days, period, each_climb) }

  var deepest = List<Episode>()
  deepest.reserve_exact(found.deepest.size)
  while found.deepest.pop((a, b) => a.is_milder(b)) is some(dip) {
    deepest.push(dip.episode(fund, days))
  }

  deepest.reverse()
  Episodes { deepest, longest: found.longest.map(dip => dip.episode(fund, days)) }
}

// Adds the decline from the climb's last high, which ends in block `last`. `low` is that of the
// blocks between.
inline fn Found.add_leg(
  edit self,
  fund: Series,
  days: [DayNumber],
  period: Stretch,
  climb: Climb,
  low: F64,
  last: Size,
) {
  across = Move { before: climb.high, after: lower(low, fund.lows[last]) }
  if not (@may_take_fall(across) | @may_take_fall(fund.fall(climb.block)))
      and not @may_take_span(
        days,
        climb.block * block_size,
        min((last + 1) * block_size, period.end) - 1,
      ) {
    return
  }

  peak = fund.last_up_to(climb.block, climb.high, period.end)
  back = min(fund.first_up_to(last, climb.high, peak + 1), period.end)
  after = lower(low, lower(fund.low_in(climb.block, peak, back), fund.low_in(last, peak, back)))
  @add(
    Dip {
      move: Move { before: climb.high, after },
      peak,
      last: min(back, period.end - 1),
      has_recovered: back < period.end,
    },
    days,
  )
}

// Adds the declines that are over before the climb's last high.
inline fn Found.add_within(
  edit self,
  fund: Series,
  days: [DayNumber],
  period: Stretch,
  climb: Climb,
) {
  first = climb.block * block_size
  may_be_long = @may_take_span(days, first, min(first + block_size, period.end) - 1)
  if not may_be_long and not @may_take_fall(fund.fall(climb.block)) { return }

  var row = fund.first_up_to(climb.block, climb.earlier_high, period.start)
  values = fund.values[..fund.last_up_to(climb.block, climb.high, period.end) + 1]
  var high = 0.0
  while row < values.size {
    // Rounding keeps the order of two products, or makes them equal, so this misses nothing.
    floor = if may_be_long { loss.no_move } else { @floor }
    value = values[row]
    high = higher(value, high)
    if (value < high) & (value * floor.before <= high * floor.after) {
      peak = fund.last_up_to(climb.block, high, row)
      back = fund.first_up_to(climb.block, high, row)
      move = Move { before: high, after: fund.low_in(climb.block, peak, back) }
      @add(Dip { move, peak, last: back, has_recovered: true }, days)
      row = back
    } else {
      row += 1
    }
  }
}

inline fn Dip.episode(self, fund: Series, days: [DayNumber]) -> Episode {
  Episode {
    loss: :floats(@move),
    peak: i32(days[@peak]),
    trough: i32(days[fund.trough(@peak, @move.after)]),
    last: i32(days[@last]),
    has_recovered: @has_recovered,
  }
}
