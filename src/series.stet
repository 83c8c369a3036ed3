// A holding's value on each row, as whole numbers that floats hold exactly, with the high, low and
// deepest fall of each block of rows. Nearly every fund is measured this way. One whose splits
// outgrow a float is measured in big integers, by blocks.stet.
import masks
import ./loss { Move }

pub const block_size = 64
const lane_count = 8

// The blocks are summarized two vectors at a time, since each step waits for the one before it.
const vector_count = 2
pub const group_size = vector_count * lane_count * block_size

// The values are padded to whole groups, with copies of the last. The other lists have an item for
// each block, whose deepest fall is from its peak to its trough.
pub type Series {
  pub readonly size: Size,
  pub readonly values: List<F64>,
  pub readonly highs: List<F64>,
  pub readonly lows: List<F64>,
  peaks: List<F64>,
  troughs: List<F64>,
}

pub fn Series.new(take values: List<F64>) -> Series {
  require values.size > 0

  size = values.size
  values.grow_to(size.round_up(group_size), values[size - 1])
  var series = Series { size, values, highs: [], lows: [], peaks: [], troughs: [] }
  series.summarize()
  series
}

type Row = [F64; lane_count]

// A scan can't be vectorized along a history, since each row depends on the high before it. So each
// lane scans a block of its own.
simd fn Series.summarize(edit self) {
  block_count = @values.size / block_size
  @highs.reserve_exact(block_count)
  @lows.reserve_exact(block_count)
  @peaks.reserve_exact(block_count)
  @troughs.reserve_exact(block_count)
  for at in 0..@values.size / group_size {
    group = @values.chunk(at, group_size)
    var high = [[0.0; lane_count]; vector_count], low = [[F64.infinity(); lane_count]; vector_count]
    var peak = [[1.0; lane_count]; vector_count], trough = [[1.0; lane_count]; vector_count]
    var offset: Size = 0
    while offset < block_size {
      for v in 0..vector_count {
        steps = side_by_side(group[v * lane_count * block_size + offset..])
        for step in 0..lane_count {
          for k in 0..lane_count {
            value = steps[step][k]
            high[v][k] = if value > high[v][k] { value } else { high[v][k] }
            low[v][k] = if value < low[v][k] { value } else { low[v][k] }
            is_deeper = Move { before: high[v][k], after: value }.is_deeper(Move {
              before: peak[v][k],
              after: trough[v][k],
            })

            peak[v][k] = if is_deeper { high[v][k] } else { peak[v][k] }
            trough[v][k] = if is_deeper { value } else { trough[v][k] }
          }
        }
      }

      offset += lane_count
    }

    for v in 0..vector_count {
      @highs.extend(high[v])
      @lows.extend(low[v])
      @peaks.extend(peak[v])
      @troughs.extend(trough[v])
    }
  }
}

// Returns the first eight values of eight blocks, with one block in each lane.
inline fn side_by_side(values: [F64]) -> [Row; lane_count] {
  require values.size >= (lane_count - 1) * block_size + lane_count

  var blocks = [[0.0; lane_count]; lane_count], steps = [[0.0; lane_count]; lane_count]
  for block in 0..lane_count {
    for k in 0..lane_count { blocks[block][k] = values[block * block_size + k] }
  }

  for step in 0..lane_count {
    for k in 0..lane_count { steps[step][k] = blocks[k][step] }
  }

  steps
}

pub inline fn Series.fall(self, block: Size) -> Move {
  Move { before: @peaks[block], after: @troughs[block] }
}

// Returns the first row after `peak` that's as low as `low`. There has to be one.
pub inline fn Series.trough(self, peak: Size, low: F64) -> Size {
  var block = peak / block_size
  var found = @rows_down_to(block, low) >> (peak % block_size) << (peak % block_size)
  while found == 0 {
    block += 1
    if @lows[block] <= low { found = @rows_down_to(block, low) }
  }

  block * block_size + masks.first_set_bit(found)
}

inline fn Series.rows_down_to(self, block: Size, low: F64) -> u64 {
  values = @values.chunk(block, block_size)
  masks.bitmask_x64(k => values[k] <= low)
}

// Returns the block's first row that's as high as `high`, or else the row after the block.
pub inline fn Series.first_up_to(self, block: Size, high: F64) -> Size {
  values = @values.chunk(block, block_size)
  block * block_size + masks.first_set_bit(masks.bitmask_x64(k => values[k] >= high))
}
