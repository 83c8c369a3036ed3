// A holding's value on each row, as whole numbers that floats hold exactly, with the high, low and
// deepest fall of each block of rows. Nearly every fund is measured this way. One whose splits
// outgrow a float is measured in big integers, by blocks.stet.
import masks
import ./loss { Move }
import ./moments

pub const block_size = 64
const lane_count = 8

// The blocks are summarized two vectors at a time, since each step waits for the one before it.
const vector_count = 2
const group_size = vector_count * lane_count * block_size

// The values are padded to whole blocks, with copies of the last. The other lists have an item for
// each block, in which no fall is deeper than that from its peak to its trough.
pub type Series {
  size: Size,
  pub readonly values: List<F64>,
  pub readonly highs: List<F64> = [],
  pub readonly lows: List<F64> = [],
  peaks: List<F64> = [],
  troughs: List<F64> = [],
}

// A list with room for this many more values won't have to be moved to pad it.
pub const padding = group_size + 1

// Finds each block's deepest fall, and also the return from each row to the next.
pub fn with_returns(take values: List<F64>) -> (Series, List<F64>) {
  require values.size > 0

  size = values.size
  values.grow_to(size.round_up(group_size) + 1, values[size - 1])
  var series = Series { size, values }
  var returns = series.summarize()
  returns.truncate(size - 1)
  (series, returns)
}

// Takes each block's fall to be from its high to its low. That's much quicker to find, and rules
// out enough blocks if only deep declines are wanted.
pub simd fn outline(take values: List<F64>) -> Series {
  require values.size > 0

  size = values.size
  values.grow_to(size.round_up(block_size), values[size - 1])
  var highs = List.filled(values.size / block_size, 0.0), lows = copy highs
  for at in 0..highs.size {
    block = values.chunk(at, block_size)
    highs[at] = best_of(block, u64.max_value(), 0.0, higher)
    lows[at] = best_of(block, u64.max_value(), F64.infinity(), lower)
  }

  Series { size, values, highs, lows, peaks: highs, troughs: lows }
}

pub fn Series.into_values(take self) -> List<F64> {
  @values.truncate(@size)
  take @values
}

// No value is a NaN, so these can be a single instruction.
pub inline fn higher(a: F64, b: F64) -> F64 {
  if a > b { a } else { b }
}

pub inline fn lower(a: F64, b: F64) -> F64 {
  if a < b { a } else { b }
}

type Row = [F64; lane_count]

// A scan can't be vectorized along a history, since each row depends on the high before it. So each
// lane scans a block of its own. The divider would be idle meanwhile, so it works out the returns.
simd fn Series.summarize(edit self) -> List<F64> {
  var returns = List<F64>()
  returns.reserve_exact(@values.size)
  block_count = @values.size / block_size
  @highs.reserve_exact(block_count)
  @lows.reserve_exact(block_count)
  @peaks.reserve_exact(block_count)
  @troughs.reserve_exact(block_count)
  for at in 0..@values.size / group_size {
    group = @values[at * group_size..(at + 1) * group_size + 1]
    var high = [[0.0; lane_count]; vector_count], low = [[F64.infinity(); lane_count]; vector_count]
    var peak = [[1.0; lane_count]; vector_count], trough = [[1.0; lane_count]; vector_count]
    var offset: Size = 0
    while offset < block_size {
      for v in 0..vector_count {
        steps = side_by_side(group[v * lane_count * block_size + offset..])
        in_order = group[(vector_count * offset + v * lane_count) * lane_count..][..block_size + 1]
        var changes = [0.0; block_size]
        for step in 0..lane_count {
          for k in 0..lane_count {
            row = step * lane_count + k
            changes[row] = moments.change(in_order[row], in_order[row + 1])
          }

          for k in 0..lane_count {
            value = steps[step][k]
            high[v][k] = higher(value, high[v][k])
            low[v][k] = lower(value, low[v][k])
            is_deeper = Move { before: high[v][k], after: value }.is_deeper(Move {
              before: peak[v][k],
              after: trough[v][k],
            })

            peak[v][k] = if is_deeper { high[v][k] } else { peak[v][k] }
            trough[v][k] = if is_deeper { value } else { trough[v][k] }
          }
        }

        returns.extend(changes)
      }

      offset += lane_count
    }

    for v in 0..vector_count {
      @highs.extend(high[v])
      @lows.extend(low[v])
      @peaks.extend(peak[v])
      @troughs.extend(trough[v])
    }
  }

  returns
}

// Returns the first eight values of eight blocks, with one block in each lane.
inline fn side_by_side(values: [F64]) -> [Row; lane_count] {
  require values.size >= (lane_count - 1) * block_size + lane_count

  var blocks = [[0.0; lane_count]; lane_count], steps = [[0.0; lane_count]; lane_count]
  for block in 0..lane_count {
    for k in 0..lane_count { blocks[block][k] = values[block * block_size + k] }
  }

  for step in 0..lane_count {
    for k in 0..lane_count { steps[step][k] = blocks[k][step] }
  }

  steps
}

pub inline fn Series.fall(self, block: Size) -> Move {
  Move { before: @peaks[block], after: @troughs[block] }
}

// A bit for each of the block's rows that comes before `row`.
inline fn rows_before(block: Size, row: Size) -> u64 {
  count = (row - block * block_size).clamp(0, block_size)
  (u64(count < 64) << (count % 64)) -% 1
}

inline fn Series.rows_where(self, block: Size, is_wanted: fn(F64) -> Bool) -> u64 {
  values = @values.chunk(block, block_size)
  masks.bitmask_x64(k => is_wanted(values[k]))
}

// Returns the first row after `peak` that's as low as `low`. There has to be one.
pub inline fn Series.trough(self, peak: Size, low: F64) -> Size {
  var block = peak / block_size
  var found = @rows_where(block, value => value <= low) & ~rows_before(block, peak)
  while found == 0 {
    block += 1
    while @lows[block] > low { block += 1 }
    found = @rows_where(block, value => value <= low)
  }

  block * block_size + masks.first_set_bit(found)
}

// Returns the block's first row from `start` that's as high as `high`, or else the row after it.
pub inline fn Series.first_up_to(self, block: Size, high: F64, start: Size) -> Size {
  found = @rows_where(block, value => value >= high) & ~rows_before(block, start)
  block * block_size + masks.first_set_bit(found)
}

// Returns the block's last row before `end` that's as high as `high`. There has to be one.
pub inline fn Series.last_up_to(self, block: Size, high: F64, end: Size) -> Size {
  found = @rows_where(block, value => value >= high) & rows_before(block, end)
  block * block_size + found.bit_width() - 1
}

// The highest and the lowest of the block's values from row `start` up to `end`.
pub inline fn Series.high_in(self, block: Size, start: Size, end: Size) -> F64 {
  rows = rows_before(block, end) & ~rows_before(block, start)
  best_of(@values.chunk(block, block_size), rows, 0.0, higher)
}

pub inline fn Series.low_in(self, block: Size, start: Size, end: Size) -> F64 {
  rows = rows_before(block, end) & ~rows_before(block, start)
  best_of(@values.chunk(block, block_size), rows, F64.infinity(), lower)
}

// Picks from the values of a block that have a bit in `rows`. Returns `worst` if none has.
inline fn best_of(block: [F64], rows: u64, worst: F64, better: fn(F64, F64) -> F64) -> F64 {
  require block.size == block_size

  var candidates = [0.0; block_size]
  for k in 0..block_size {
    candidates[k] = if rows & (u64(1) << k) != 0 { block[k] } else { worst }
  }

  for k in 0..32 { candidates[k] = better(candidates[k], candidates[k + 32]) }
  for k in 0..16 { candidates[k] = better(candidates[k], candidates[k + 16]) }
  var best = [0.0; lane_count]
  for k in 0..lane_count { best[k] = better(candidates[k], candidates[k + lane_count]) }
  for distance in [4, 2, 1] {
    other = copy best
    for k in 0..lane_count { best[k] = better(best[k], other[k ^ distance]) }
  }

  best[0]
}
