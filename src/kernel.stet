// Summarizes several blocks of closes at once, one in each lane of a vector. A scan can't be
// vectorized along a history, since each row depends on the high before it.
part lemmas/scanning

import ./floats
import ./history { Close, History }
import ./summary { Fall, Stretch, Summary }

pub const lane_count = 8
pub const block_size = 64

type Row = [F64; lane_count]
const zeros: Row = [0.0; lane_count]

// What each lane has found in its block so far. The offsets are floats too, so that one mask
// selects both a close and its place.
type Lanes {
  high: Row,
  low: Row,
  peak: Row,
  trough: Row,
  high_at: Row = zeros,
  low_at: Row = zeros,
  peak_at: Row = zeros,
  trough_at: Row = zeros,
}

// Summarizes the block that begins at each of `starts`. This sees only closes, so its answer for a
// block with a split or a dividend inside means nothing.
pub simd fn summarize(fund: History, starts: [Size; lane_count]) -> List<Summary> {
  claim result.size == lane_count
  claim every k, block in result {
    block.rows.start == starts[k]
      and block.rows.end == starts[k] + block_size
      and (not closes_suffice(fund, starts[k]) or block.is_true_of(fund))
  }

  steps = side_by_side(fund.closes, starts)
  var lanes = Lanes { high: steps[0], low: steps[0], peak: steps[0], trough: steps[0] }
  prove every k in 0..lane_count { lanes.lane(k).is_right(fund, starts[k], 1) } by {
    the_first_close_is_right(fund, starts[k], lanes.lane(k))
  }

  for offset in 1..block_size {
    invariant every k in 0..lane_count { lanes.lane(k).is_right(fund, starts[k], offset) }

    spec before = lanes
    lanes.add(steps[offset], F64(offset))
    prove every k in 0..lane_count { lanes.lane(k).is_right(fund, starts[k], offset + 1) } by {
      a_close_keeps_it_right(fund, starts[k], offset, before.lane(k))
    }
  }

  List.filled_by(lane_count, k => lanes.summary(k, starts[k]))
}

spec fn closes_suffice(fund: History, start: Int) -> Bool {
  floats.are_exact()
    and start + block_size <= fund.size()
    and fund.has_fixed_shares(start, start + block_size)
}

// With the blocks side by side, each step of the scan is one load.
inline fn side_by_side(closes: [Close], starts: [Size; lane_count]) -> [Row; block_size] {
  claim every lane, start in starts { has_block(result, lane, closes, start, block_size) }

  var steps = [zeros; block_size]
  for lane, start in starts {
    block = closes[start..start + block_size]
    for offset in 0..block_size { steps[offset][lane] = F64(block[offset]) }
  }

  steps
}

inline fn Lanes.add(edit self, close: Row, here: F64) {
  claim every k in 0..lane_count {
    identical(@lane(k), (old self).lane(k).after(close[k], here))
  }

  for k in 0..lane_count {
    invariant every j in 0..lane_count {
      was = (old self).lane(j)
      identical(@lane(j), if j < k { was.after(close[j], here) } else { was })
    }

    is_high = close[k] >= @high[k]
    @high[k] = if is_high { close[k] } else { @high[k] }
    @high_at[k] = if is_high { here } else { @high_at[k] }

    is_low = close[k] < @low[k]
    @low[k] = if is_low { close[k] } else { @low[k] }
    @low_at[k] = if is_low { here } else { @low_at[k] }

    is_deeper = floats.is_smaller_product(close[k], @peak[k], @trough[k], @high[k])
    @peak[k] = if is_deeper { @high[k] } else { @peak[k] }
    @peak_at[k] = if is_deeper { @high_at[k] } else { @peak_at[k] }
    @trough[k] = if is_deeper { close[k] } else { @trough[k] }
    @trough_at[k] = if is_deeper { here } else { @trough_at[k] }
  }
}

inline fn Lanes.summary(self, k: Size, start: Size) -> Summary {
  require k < lane_count
  claim @lane(k).is_told_by(result, start, block_size)

  Summary {
    rows: Stretch { start, end: start + block_size },
    high: start + floats.integer(@high_at[k]),
    low: start + floats.integer(@low_at[k]),
    fall: if @trough[k] < @peak[k] {
      Fall {
        peak: start + floats.integer(@peak_at[k]),
        trough: start + floats.integer(@trough_at[k]),
      }
    } else {
      none
    },
  }
}
