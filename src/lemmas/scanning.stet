// Why each lane of the kernel holds a true summary of the rows that it has seen.
part of kernel

spec data Lane {
  high: F64,
  low: F64,
  peak: F64,
  trough: F64,
  high_at: F64,
  low_at: F64,
  peak_at: F64,
  trough_at: F64,
}

spec fn Lanes.lane(self, k: Int) -> Lane {
  require 0 <= k < lane_count

  Lane {
    high: @high[k],
    low: @low[k],
    peak: @peak[k],
    trough: @trough[k],
    high_at: @high_at[k],
    low_at: @low_at[k],
    peak_at: @peak_at[k],
    trough_at: @trough_at[k],
  }
}

spec fn Lane.after(self, close: F64, here: F64) -> Lane {
  var next = self
  if close >= @high { next = Lane { ..next, high: close, high_at: here } }
  if close < @low { next = Lane { ..next, low: close, low_at: here } }
  if not floats.is_smaller_product(close, @peak, @trough, next.high) { return next }
  Lane { ..next, peak: next.high, peak_at: next.high_at, trough: close, trough_at: here }
}

spec fn is_close(fund: History, row: Int, close: F64) -> Bool {
  0 <= row < fund.size() and identical(close, F64(fund.closes[row]))
}

spec fn has_block(steps: [Row], lane: Int, closes: [Close], start: Size, count: Int) -> Bool {
  0 <= lane < lane_count
    and count <= steps.size
    and start + count <= closes.size
    and every offset in 0..count { identical(steps[offset][lane], F64(closes[start + offset])) }
}

spec fn Lane.is_told_by(self, told: Summary, start: Int, count: Int) -> Bool {
  told.rows.start == start
    and told.rows.end == start + count
    and told.high == start + floats.whole(@high_at)
    and told.low == start + floats.whole(@low_at)
    and if told.fall is some(fall) {
      @trough < @peak
        and fall.peak == start + floats.whole(@peak_at)
        and fall.trough == start + floats.whole(@trough_at)
    } else {
      not @trough < @peak
    }
}

spec fn Lane.holds(self, fund: History, start: Int, count: Int) -> Bool {
  is_close(fund, start + floats.whole(@high_at), @high)
    and is_close(fund, start + floats.whole(@low_at), @low)
    and is_close(fund, start + floats.whole(@peak_at), @peak)
    and is_close(fund, start + floats.whole(@trough_at), @trough)
    and (@trough < @peak or floats.whole(@peak_at) + floats.whole(@trough_at) == 0)
    and @summary(start, count) is some(told)
    and told.is_true_of(fund)
}

spec fn Lane.summary(self, start: Int, count: Int) -> Summary? {
  (high, low) = (floats.whole(@high_at), floats.whole(@low_at))
  (peak, trough) = (floats.whole(@peak_at), floats.whole(@trough_at))
  if start < 0 or start + count > 1 << 56 or max(max(high, low), trough) >= count { return none }
  if @trough < @peak and peak >= trough { return none }
  Summary {
    rows: Stretch { start, end: start + count },
    high: start + high,
    low: start + low,
    fall: if @trough < @peak { Fall { peak: start + peak, trough: start + trough } } else { none },
  }
}

spec fn Lane.is_right(self, fund: History, start: Int, count: Int) -> Bool {
  opaque
  not closes_suffice(fund, start) or @holds(fund, start, count)
}

proof fn the_first_close_is_right(fund: History, start: Size, lane: Lane) {
  require every close in [lane.high, lane.low, lane.peak, lane.trough] {
    is_close(fund, start, close)
  }

  require every offset in [lane.high_at, lane.low_at, lane.peak_at, lane.trough_at] {
    identical(offset, 0.0)
  }

  claim lane.is_right(fund, start, 1)
}

proof fn closes_compare(fund: History, a: Size, b: Size) {
  require a < fund.size(), b < fund.size(), fund.shares_held(a) == fund.shares_held(b)
  claim (F64(fund.closes[a]) < F64(fund.closes[b])) == (fund.worth(a) < fund.worth(b))
  claim (F64(fund.closes[a]) >= F64(fund.closes[b])) == (fund.worth(a) >= fund.worth(b))
}

proof fn falls_compare(fund: History, a: Size, b: Size, c: Size, d: Size) {
  spec closes = fund.closes

  require floats.are_exact(), max(max(a, b), max(c, d)) < fund.size()
  require fund.shares_held(a) == fund.shares_held(b), fund.shares_held(c) == fund.shares_held(d)

  claim floats.is_smaller_product(F64(closes[b]), F64(closes[c]), F64(closes[d]), F64(closes[a]))
    == summary.loses_more(fund, a, b, c, d)

  floats.integer_products_compare(closes[b], closes[c], closes[d], closes[a])
  shares_cancel(
    closes[a],
    closes[b],
    closes[c],
    closes[d],
    fund.shares_held(a),
    fund.shares_held(c),
  )
}

proof fn shares_cancel(a: Int, b: Int, c: Int, d: Int, ours: Int, theirs: Int) {
  require ours > 0, theirs > 0
  claim ((b * ours) * (c * theirs) < (d * theirs) * (a * ours)) == (b * c < d * a)
}

proof fn a_close_keeps_it_right(fund: History, start: Size, count: Size, lane: Lane) {
  spec row = start + count
  spec next = lane.after(F64(fund.closes[row]), F64(count))

  require 0 < count < block_size, row < fund.size(), lane.is_right(fund, start, count)

  claim next.is_right(fund, start, count + 1)

  unfold lane.is_right(fund, start, count)
  if closes_suffice(fund, start) and lane.summary(start, count) is some(so_far) {
    (peak, trough) = (start + floats.whole(lane.peak_at), start + floats.whole(lane.trough_at))
    floats.converts_exactly(count)
    closes_compare(fund, row, so_far.high)
    closes_compare(fund, row, so_far.low)
    closes_compare(fund, trough, peak)
    falls_compare(fund, so_far.high, row, peak, trough)
    falls_compare(fund, row, row, peak, trough)
    prove not summary.loses_more(fund, row, row, peak, trough)
    if next.summary(start, count + 1) is some(joined) {
      summary.a_row_is_joined(fund, so_far, joined)
    }
  }
}
