// Summarizes several blocks of closes at once, one in each lane of a vector. A scan can't be
// vectorized along a history, since each row depends on the high before it.
import ./floats
import ./history { Close }
import ./summary { Fall, Stretch, Summary }

pub const lane_count = 8
pub const block_size = 64

// Summarizes the block that begins at each of `starts`. This sees only closes, so its answer for a
// block with a split inside means nothing.
pub simd fn summarize(closes: [Close], starts: [Size; lane_count]) -> List<Summary> {
  // Lay the blocks side by side, so that each step of the scan is one load.
  var steps = [[0.0; lane_count]; block_size]
  for lane, start in starts {
    block = closes[start..start + block_size]
    for offset in 0..block_size { steps[offset][lane] = F64(block[offset]) }
  }

  // The offsets are floats too, so that one mask selects both a close and its place.
  var high = copy steps[0], high_at = [0.0; lane_count]
  var low = copy steps[0], low_at = [0.0; lane_count]
  var peak = copy steps[0], peak_at = [0.0; lane_count]
  var trough = copy steps[0], trough_at = [0.0; lane_count]
  for offset in 1..block_size {
    close = steps[offset]
    here = F64(offset)
    for k in 0..lane_count {
      is_high = close[k] >= high[k]
      high[k] = if is_high { close[k] } else { high[k] }
      high_at[k] = if is_high { here } else { high_at[k] }

      is_low = close[k] < low[k]
      low[k] = if is_low { close[k] } else { low[k] }
      low_at[k] = if is_low { here } else { low_at[k] }

      is_deeper = floats.is_smaller_product(close[k], peak[k], trough[k], high[k])
      peak[k] = if is_deeper { high[k] } else { peak[k] }
      peak_at[k] = if is_deeper { high_at[k] } else { peak_at[k] }
      trough[k] = if is_deeper { close[k] } else { trough[k] }
      trough_at[k] = if is_deeper { here } else { trough_at[k] }
    }
  }

  List.filled_by(lane_count, k => {
    start = starts[k]
    Summary {
      rows: Stretch { start, end: start + block_size },
      high: row_at(start, high_at[k]),
      low: row_at(start, low_at[k]),
      fall: if trough[k] < peak[k] {
        Fall { peak: row_at(start, peak_at[k]), trough: row_at(start, trough_at[k]) }
      } else {
        none
      },
    }
  })
}

fn row_at(start: Size, offset: F64) -> Size {
  start + (offset.to_int(0, block_size - 1) else panic("an offset is inside its block"))
}
