// Why the vector code finds each block's high, low and deepest fall.
part of series

// What one lane holds.
spec data Scan { high: F64, low: F64, peak: F64, trough: F64 }

spec fn Scan.after(self, value: F64) -> Scan {
  (high, low) = (higher(value, @high), lower(value, @low))
  if floats.is_smaller_product(value, @peak, @trough, high) {
    Scan { high, low, peak: high, trough: value }
  } else {
    Scan { high, low, peak: @peak, trough: @trough }
  }
}

spec fn scan(values: [F64], start: Int, count: Int) -> Scan {
  if count <= 0 {
    return Scan { high: 0.0, low: F64.infinity(), peak: 1.0, trough: 1.0 }
  }

  scan(values, start, count - 1).after(value_at(values, start + count - 1))
}

spec fn Lanes.lane(self, k: Int) -> Scan {
  require 0 <= k < lane_count

  Scan { high: @high[k], low: @low[k], peak: @peak[k], trough: @trough[k] }
}

spec fn Lanes.have_scanned(self, values: [F64], start: Int, count: Int) -> Bool {
  every k in 0..lane_count {
    identical(@lane(k), scan(values, start + k * block_size, count))
  }
}

spec fn are_scans(values: [F64], highs: [F64], lows: [F64], peaks: [F64], troughs: [F64]) -> Bool {
  lows.size == highs.size
    and peaks.size == highs.size
    and troughs.size == highs.size
    and every at in 0..highs.size {
      found = Scan { high: highs[at], low: lows[at], peak: peaks[at], trough: troughs[at] }
      identical(found, scan(values, at * block_size, block_size))
    }
}

spec fn Scan.summarizes(self, values: [F64], start: Int, end: Int) -> Bool {
  is_high(values, start, end, @high)
    and is_low(values, start, end, @low)
    and bounds_falls(values, start, end, @peak, @trough)
}

// The deepest fall to a new row is the one from the high so far.
proof fn a_row_extends_a_summary(values: [F64], start: Int, end: Int, before: Scan) {
  require floats.are_values(values), before.summarizes(values, start, end)
  claim before.after(value_at(values, end)).summarizes(values, start, end + 1)

  value = value_at(values, end)
  next = before.after(value)
  floats.converts_exactly(1)
  prove is_high(values, start, end + 1, next.high), is_low(values, start, end + 1, next.low)
  if floats.are_exact() {
    floats.moves_compare(next.high, value, before.peak, before.trough)
    prove every a in start..end {
      floats.kept(next.high, value) <= floats.kept(value_at(values, a), value)
    } by {
      floats.wider_falls_keep_less(next.high, value, value_at(values, a), value)
    }
  }
}

proof fn a_scan_summarizes(values: [F64], start: Int, count: Int) {
  require floats.are_values(values), count > 0
  claim scan(values, start, count).summarizes(values, start, start + count)

  if count > 1 {
    a_scan_summarizes(values, start, count - 1)
    a_row_extends_a_summary(values, start, start + count - 1, scan(values, start, count - 1))
  } else {
    floats.converts_exactly(1)
  }
}

proof fn scans_are_summaries(
  values: [F64],
  highs: [F64],
  lows: [F64],
  peaks: [F64],
  troughs: [F64],
) {
  require floats.are_values(values), are_scans(values, highs, lows, peaks, troughs)
  claim are_summaries(values, highs, lows, peaks, troughs)

  prove every at in 0..highs.size {
    found = Scan { high: highs[at], low: lows[at], peak: peaks[at], trough: troughs[at] }
    found.summarizes(values, at * block_size, (at + 1) * block_size)
  } by {
    a_scan_summarizes(values, at * block_size, block_size)
  }
}

proof fn high_to_low_bounds_falls(values: [F64], start: Int, end: Int, high: F64, low: F64) {
  require floats.are_values(values),
    is_high(values, start, end, high),
    is_low(values, start, end, low)
  claim bounds_falls(values, start, end, high, low)

  floats.converts_exactly(1)
  if floats.are_exact() {
    prove every a in start..end {
      every b in a + 1..end {
        floats.kept(high, low) <= floats.kept(value_at(values, a), value_at(values, b))
      }
    } by {
      floats.wider_falls_keep_less(high, low, value_at(values, a), value_at(values, b))
    }
  }
}

proof fn width_is_past_last_bit(mask: u64) {
  claim mask == 0 or has_bit(mask, mask.bit_width() - 1) by bits
  claim every k in 0..64 { k < mask.bit_width() or not has_bit(mask, k) } by bits
}

// `best_of` is a knockout among these.
spec fn Side.candidates(self, values: [F64], block: Int, rows: u64) -> [F64] {
  opaque

  claim result.size == block_size and every k in 0..block_size {
    identical(
      result[k],
      if has_bit(rows, k) { value_at(values, block * block_size + k) } else { @worst() },
    )
  }

  range_list(0, block_size)
    .map(k => if has_bit(rows, k) { value_at(values, block * block_size + k) } else { @worst() })
}

spec fn Side.is_as_good(self, a: F64, b: F64) -> Bool {
  if self is :high { a >= b } else { a <= b }
}

// The first `count` that are left are candidates, and no candidate is better than all of them.
spec fn Side.are_finalists(self, left: [F64], count: Int, all: [F64]) -> Bool {
  count <= left.size
    and (every k in 0..count {
      any candidate in all { identical(left[k], candidate) }
    })
    and every candidate in all {
      any k in 0..count { @is_as_good(left[k], candidate) }
    }
}

proof fn one_round(side: Side, all: [F64], before: [F64], after: [F64], count: Int) {
  require 0 < count <= after.size, side.are_finalists(before, 2 * count, all)
  require every k in 0..count {
    identical(after[k], side.better(before[k], before[k + count]))
  }

  claim side.are_finalists(after, count, all)
}

spec fn Side.is_best(self, values: [F64], start: Int, end: Int, best: F64) -> Bool {
  if start >= end { return best == @worst() }
  if self is :high { is_high(values, start, end, best) } else { is_low(values, start, end, best) }
}

proof fn best_of_rows(
  values: [F64],
  block: Int,
  rows: u64,
  start: Int,
  end: Int,
  best: F64,
  side: Side,
) {
  spec first = block * block_size

  require floats.are_values(values), first <= start, end <= first + block_size
  require every k in 0..64 { has_bit(rows, k) == (start <= first + k < end) }
  require side.are_finalists([best], 1, side.candidates(values, block, rows))

  claim side.is_best(values, start, end, best)

  prove every row in start..end { side.is_as_good(best, value_at(values, row)) }

  prove start >= end or side.is_as_good(best, value_at(values, start))
}
