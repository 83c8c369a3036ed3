// A holding's value on each row, as whole numbers that floats hold exactly, with the high, low and
// deepest fall of each block of rows. Nearly every fund is measured this way. One with dividends,
// or whose splits outgrow a float, is measured in big integers, by blocks.stet.
part lemmas/lanes

import masks
import ./floats
import ./loss { Move }
import ./moments

pub const block_size = 64
const lane_count = 8

// The blocks are summarized two vectors at a time, since each step waits for the one before it.
const vector_count = 2
const vector_size = lane_count * block_size
const group_size = vector_count * vector_size

// The values are padded to whole blocks, with copies of the last. The other lists have an item for
// each block, in which no fall is deeper than that from its peak to its trough.
pub type Series {
  pub readonly size: Size,
  pub readonly values: List<F64>,
  pub readonly highs: List<F64>,
  pub readonly lows: List<F64>,
  peaks: List<F64>,
  troughs: List<F64>,
}
  claim 0 < @size <= @highs.size * block_size <= @values.size and floats.are_values(@values)
  claim are_summaries(@values, @highs, @lows, @peaks, @troughs)

spec fn are_summaries(
  values: [F64],
  highs: [F64],
  lows: [F64],
  peaks: [F64],
  troughs: [F64],
) -> Bool {
  lows.size == highs.size
    and peaks.size == highs.size
    and troughs.size == highs.size
    and every block in 0..highs.size {
      (start, end) = (block * block_size, (block + 1) * block_size)
      is_high(values, start, end, highs[block])
        and is_low(values, start, end, lows[block])
        and bounds_falls(values, start, end, peaks[block], troughs[block])
    }
}

pub spec fn value_at(values: [F64], row: Int) -> F64 {
  if 0 <= row < values.size { values[row] } else { 1.0 }
}

pub spec fn is_among(values: [F64], start: Int, end: Int, value: F64) -> Bool {
  any row in start..end { identical(value_at(values, row), value) }
}

pub spec fn is_high(values: [F64], start: Int, end: Int, high: F64) -> Bool {
  is_among(values, start, end, high) and every row in start..end { value_at(values, row) <= high }
}

pub spec fn is_low(values: [F64], start: Int, end: Int, low: F64) -> Bool {
  is_among(values, start, end, low) and every row in start..end { value_at(values, row) >= low }
}

// No move from one of these rows to a later one is deeper than that from `peak` to `trough`.
pub spec fn bounds_falls(values: [F64], start: Int, end: Int, peak: F64, trough: F64) -> Bool {
  floats.is_value(peak) and floats.is_value(trough) and every a in start..end {
    every b in a + 1..end {
      not floats.are_exact()
        or floats.kept(peak, trough) <= floats.kept(value_at(values, a), value_at(values, b))
    }
  }
}

pub spec fn Series.at(self, row: Int) -> F64 {
  claim floats.is_value(result) by { floats.converts_exactly(1) }

  value_at(@values, row)
}

pub spec fn Series.holds(self, values: [F64]) -> Bool { identical(@values[..@size], values) }

pub spec fn Series.worths(self) -> [Int] { floats.wholes(@values[..@size]) }

// A list with room for this many more values won't have to be moved to pad it.
pub const padding = group_size + 1

// Finds each block's deepest fall, and also the return from each row to the next.
pub fn with_returns(take values: List<F64>) -> (Series, List<F64>) {
  require values.size > 0
  proved require floats.are_values(values)
  claim result.0.holds(old values)

  size = values.size
  values.grow_to(size.round_up(group_size) + 1, values[size - 1])
  summarize(values, size)
}

// Takes each block's fall to be from its high to its low. That's much quicker to find, and rules
// out enough blocks if only deep declines are wanted.
pub simd fn outline(take values: List<F64>) -> Series {
  require values.size > 0
  proved require floats.are_values(values)
  claim result.holds(old values)

  size = values.size
  values.grow_to(size.round_up(block_size), values[size - 1])
  var highs = List.filled(values.size / block_size, 0.0), lows = copy highs
  for block in 0..highs.size {
    invariant every done in 0..block {
      is_high(values, done * block_size, (done + 1) * block_size, highs[done])
        and is_low(values, done * block_size, (done + 1) * block_size, lows[done])
    }

    highs[block] = best_of(values, block, u64.max_value(), :high)
    lows[block] = best_of(values, block, u64.max_value(), :low)
    proof best_of_rows(
      values,
      block,
      u64.max_value(),
      block * block_size,
      (block + 1) * block_size,
      highs[block],
      :high,
    )
    proof best_of_rows(
      values,
      block,
      u64.max_value(),
      block * block_size,
      (block + 1) * block_size,
      lows[block],
      :low,
    )
  }

  prove every block in 0..highs.size {
    bounds_falls(values, block * block_size, (block + 1) * block_size, highs[block], lows[block])
  } by {
    high_to_low_bounds_falls(
      values,
      block * block_size,
      (block + 1) * block_size,
      highs[block],
      lows[block],
    )
  }

  Series { size, values, highs, lows, peaks: highs, troughs: lows }
}

pub fn Series.into_values(take self) -> List<F64> {
  claim (old self).holds(result)

  var values = take @values
  values.truncate(@size)
  values
}

// No value is a NaN, so these can be a single instruction.
pub inline fn higher(a: F64, b: F64) -> F64 {
  if a > b { a } else { b }
}

pub inline fn lower(a: F64, b: F64) -> F64 {
  if a < b { a } else { b }
}

type Row = [F64; lane_count]

// What each lane has found in its block so far.
type Lanes {
  high: Row = [0.0; lane_count],
  low: Row = [F64.infinity(); lane_count],
  peak: Row = [1.0; lane_count],
  trough: Row = [1.0; lane_count],
}

inline fn Lanes.add(edit self, values: Row) {
  claim every k in 0..lane_count { identical(@lane(k), (old self).lane(k).after(values[k])) }

  for k in 0..lane_count {
    value = values[k]
    @high[k] = higher(value, @high[k])
    @low[k] = lower(value, @low[k])
    fall = Move { before: @high[k], after: value }
    is_deeper = fall.is_deeper(Move { before: @peak[k], after: @trough[k] })
    @peak[k] = if is_deeper { @high[k] } else { @peak[k] }
    @trough[k] = if is_deeper { value } else { @trough[k] }
  }
}

// A scan can't be vectorized along a history, since each row depends on the high before it. So each
// lane scans a block of its own. The divider would be idle meanwhile, so it works out the returns.
simd fn summarize(take values: List<F64>, size: Size) -> (Series, List<F64>) {
  proved require floats.are_values(values), 0 < size <= values.size / group_size * group_size
  claim result.0.size == size and identical(result.0.values, old values)

  var returns = List<F64>()
  returns.reserve_exact(values.size)
  block_count = values.size / block_size
  var highs = List<F64>(), lows = List<F64>(), peaks = List<F64>(), troughs = List<F64>()
  highs.reserve_exact(block_count)
  lows.reserve_exact(block_count)
  peaks.reserve_exact(block_count)
  troughs.reserve_exact(block_count)
  for at in 0..values.size / group_size {
    invariant highs.size == at * vector_count * lane_count
    invariant are_scans(values, highs, lows, peaks, troughs)

    found = scan_group(values, at * group_size, edit returns)
    for v in 0..vector_count {
      highs.extend(found[v].high)
      lows.extend(found[v].low)
      peaks.extend(found[v].peak)
      troughs.extend(found[v].trough)
    }
  }

  returns.truncate(size - 1)
  proof scans_are_summaries(values, highs, lows, peaks, troughs)
  (Series { size, values, highs, lows, peaks, troughs }, returns)
}

// Scans the group of blocks that begins at row `start`, and adds its returns.
inline fn scan_group(values: [F64], start: Size, edit returns: List<F64>) -> [Lanes; vector_count] {
  claim every v in 0..vector_count {
    result[v].have_scanned(values, start + v * vector_size, block_size)
  }

  group = values[start..start + group_size + 1]
  var found = [Lanes {}; vector_count], offset: Size = 0
  while offset < block_size {
    invariant offset % lane_count == 0 and offset <= block_size

    // Each lane holds what a plain scan of its own block would, after as many rows.
    invariant every v in 0..vector_count {
      found[v].have_scanned(values, start + v * vector_size, offset)
    }

    for v in 0..vector_count {
      invariant every w in 0..vector_count {
        found[w].have_scanned(
          values,
          start + w * vector_size,
          offset + if w < v { lane_count } else { 0 },
        )
      }

      steps = side_by_side(group[v * vector_size + offset..])
      in_order = group[(vector_count * offset + v * lane_count) * lane_count..][..block_size + 1]
      edit lanes = found[v]
      var changes = [0.0; block_size]
      for step in 0..lane_count {
        invariant lanes.have_scanned(values, start + v * vector_size, offset + step)

        for k in 0..lane_count {
          row = step * lane_count + k
          changes[row] = moments.change(in_order[row], in_order[row + 1])
        }

        lanes.add(steps[step])
      }

      returns.extend(changes)
    }

    offset += lane_count
  }

  found
}

// Returns the first eight values of eight blocks, with one block in each lane.
inline fn side_by_side(values: [F64]) -> [Row; lane_count] {
  require values.size >= (lane_count - 1) * block_size + lane_count
  claim every step in 0..lane_count {
    every k in 0..lane_count { identical(result[step][k], values[k * block_size + step]) }
  }

  var blocks = [[0.0; lane_count]; lane_count], steps = [[0.0; lane_count]; lane_count]
  for block in 0..lane_count {
    for k in 0..lane_count { blocks[block][k] = values[block * block_size + k] }
  }

  for step in 0..lane_count {
    for k in 0..lane_count { steps[step][k] = blocks[k][step] }
  }

  steps
}

pub inline fn Series.fall(self, block: Size) -> Move {
  claim bounds_falls(
    @values,
    block * block_size,
    (block + 1) * block_size,
    result.before,
    result.after,
  )

  Move { before: @peaks[block], after: @troughs[block] }
}

// A bit for each of the block's rows that comes before `row`.
inline fn rows_before(block: Size, row: Size) -> u64 {
  claim every k in 0..64 { has_bit(result, k) == (block * block_size + k < row) }

  count = (row - block * block_size).clamp(0, block_size)
  (u64(count < 64) << (count % 64)) -% 1
}

inline fn Series.rows_where(self, block: Size, is_wanted: fn(F64) -> Bool) -> u64 {
  claim every row in block * block_size..(block + 1) * block_size {
    has_bit(result, row - block * block_size) == is_wanted(@at(row))
  }

  values = @values.chunk(block, block_size)
  masks.bitmask_x64(k => is_wanted(values[k]))
}

// Returns the block's first row from `start` whose value is wanted, or else the row after it.
inline fn Series.first_where(self, block: Size, start: Size, is_wanted: fn(F64) -> Bool) -> Size {
  spec from = max(start, block * block_size)
  spec end = (block + 1) * block_size
  claim result == end or (from <= result < end and is_wanted(@at(result)))
  claim every row in from..result { not is_wanted(@at(row)) }

  found = @rows_where(block, is_wanted) & ~rows_before(block, start)
  block * block_size + masks.first_set_bit(found)
}

// Returns the first row after `peak` that's as low as `low`. There has to be one.
pub inline fn Series.trough(self, peak: Size, low: F64) -> Size {
  claim result >= peak and @at(result) <= low
  claim every row in peak..result { not @at(row) <= low }

  var block = peak / block_size
  var found = @first_where(block, peak, value => value <= low)
  while found == (block + 1) * block_size {
    invariant found >= peak and (found == (block + 1) * block_size or @at(found) <= low)

    block += 1
    while @lows[block] > low {
      invariant every row in peak..block * block_size { not @at(row) <= low }

      block += 1
    }

    found = @first_where(block, 0, value => value <= low)
  }

  found
}

// Returns the block's first row from `start` that's as high as `high`, or else the row after it.
pub inline fn Series.first_up_to(self, block: Size, high: F64, start: Size) -> Size {
  spec from = max(start, block * block_size)
  spec end = (block + 1) * block_size
  claim result == end or (from <= result < end and @at(result) >= high)
  claim every row in from..result { not @at(row) >= high }

  @first_where(block, start, value => value >= high)
}

// Returns the block's last row before `end` that's as high as `high`. There has to be one.
pub inline fn Series.last_up_to(self, block: Size, high: F64, end: Size) -> Size {
  spec first = block * block_size
  spec until = min(end, first + block_size)
  claim result == first - 1 or (first <= result < until and @at(result) >= high)
  claim every row in result + 1..until { not @at(row) >= high }

  found = @rows_where(block, value => value >= high) & rows_before(block, end)
  proof width_is_past_last_bit(found)
  block * block_size + found.bit_width() - 1
}

// The highest and the lowest of the block's values from row `start` up to `end`.
pub inline fn Series.high_in(self, block: Size, start: Size, end: Size) -> F64 {
  spec from = max(start, block * block_size)
  spec until = min(end, (block + 1) * block_size)
  claim if from < until { is_high(@values, from, until, result) }

  @best_in(block, start, end, :high)
}

pub inline fn Series.low_in(self, block: Size, start: Size, end: Size) -> F64 {
  spec from = max(start, block * block_size)
  spec until = min(end, (block + 1) * block_size)
  claim if from < until { is_low(@values, from, until, result) } else { result == F64.infinity() }

  @best_in(block, start, end, :low)
}

inline fn Series.best_in(self, block: Size, start: Size, end: Size, side: Side) -> F64 {
  spec from = max(start, block * block_size)
  spec until = min(end, (block + 1) * block_size)
  claim side.is_best(@values, from, until, result)

  rows = rows_before(block, end) & ~rows_before(block, start)
  best = best_of(@values, block, rows, side)
  proof best_of_rows(@values, block, rows, from, until, best, side)
  best
}

type Side = high | low

inline fn Side.worst(self) -> F64 {
  if self is :high { 0.0 } else { F64.infinity() }
}

inline fn Side.better(self, a: F64, b: F64) -> F64 {
  if self is :high { higher(a, b) } else { lower(a, b) }
}

// Picks from the values of a block that have a bit in `rows`. Returns the worst if none has.
inline fn best_of(values: [F64], block: Size, rows: u64, side: Side) -> F64 {
  proved require floats.are_values(values)
  claim side.are_finalists([result], 1, side.candidates(values, block, rows))

  in_block = values.chunk(block, block_size)
  var candidates = [0.0; block_size]
  spec all = side.candidates(values, block, rows)
  for k in 0..block_size {
    candidates[k] = if rows & (u64(1) << k) != 0 { in_block[k] } else { side.worst() }
  }

  spec first_round = candidates
  for k in 0..32 {
    candidates[k] = side.better(candidates[k], candidates[k + 32])
  }

  proof one_round(side, all, first_round, candidates, 32)
  spec second_round = candidates
  for k in 0..16 {
    candidates[k] = side.better(candidates[k], candidates[k + 16])
  }

  proof one_round(side, all, second_round, candidates, 16)
  var best = [0.0; lane_count]
  for k in 0..lane_count {
    best[k] = side.better(candidates[k], candidates[k + lane_count])
  }

  proof one_round(side, all, candidates, best, lane_count)
  for round, distance in [4, 2, 1] {
    invariant side.are_finalists(best, lane_count >> round, all)

    other = copy best
    for k in 0..lane_count { best[k] = side.better(best[k], other[k ^ distance]) }
    proof one_round(side, all, other, best, distance)
  }

  best[0]
}
