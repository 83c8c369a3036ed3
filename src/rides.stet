// What a decline, the worst one and a recovery are, in exact numbers. None of this runs. Both ways
// of measuring a fund are proved against it, and so are the limits.
import time { DayNumber }
import ./dates
import ./summary { Stretch }

// What a holding was worth on each of these days. The period is the rows from `start` up to `end`.
pub spec data Ride { days: List<DayNumber>, worth: List<Int>, start: Int, end: Int }

pub spec fn over(days: [DayNumber], worth: [Int], period: Stretch) -> Ride {
  Ride { days, worth, start: period.start, end: period.end }
}

// One fund in one period, on the dates that all the funds share and on all of its own.
// `benchmark_last` is the day of the benchmark's last price in the period.
pub spec data Rides { shared: Ride, own: Ride, benchmark_last: Int }

pub spec fn Ride.at(self, row: Int) -> Int {
  claim result > 0

  if 0 <= row < @worth.size { max(@worth[row], 1) } else { 1 }
}

pub spec fn Ride.day(self, row: Int) -> Int {
  if 0 <= row < @days.size { @days[row] } else { 0 }
}

pub spec fn Ride.row_of(self, day: Int) -> Int { dates.row_of(@days, day) }

// Whether the move from `peak` to `trough` keeps a smaller part of its value than that from a to b.
pub spec fn Ride.loses_more(self, peak: Int, trough: Int, a: Int, b: Int) -> Bool {
  @at(trough) * @at(a) < @at(b) * @at(peak)
}

// Of two moves that are equally deep, the earlier trough wins, and then the later peak.
pub spec fn Ride.wins(self, peak: Int, trough: Int, a: Int, b: Int) -> Bool {
  if trough < b or (trough == b and peak >= a) {
    not @loses_more(a, b, peak, trough)
  } else {
    @loses_more(peak, trough, a, b)
  }
}

// Rule 1: the worst decline is a loss that wins against every two of the period's rows.
pub spec fn Ride.is_worst(self, peak: Int, trough: Int) -> Bool {
  @start <= peak < trough < @end and @at(trough) < @at(peak) and every a in @start..@end {
    every b in a + 1..@end { @wins(peak, trough, a, b) }
  }
}

// Rules 2 and 5: a decline runs from a high, through its first lowest row, to the first row that's
// back at that high, or else to the period's last.
pub spec fn Ride.is_decline(self, peak: Int, trough: Int, last: Int, has_recovered: Bool) -> Bool {
  over = if has_recovered { last } else { last + 1 }
  @start <= peak < trough < over
    and (if has_recovered { last < @end and @at(last) >= @at(peak) } else { over == @end })
    and (every row in @start..peak { @at(row) <= @at(peak) })
    and (every row in peak + 1..over { @at(trough) <= @at(row) < @at(peak) })
    and every row in peak..trough { @at(row) > @at(trough) }
}

// Whether someone who bought on one row has been down ever since, as of another.
pub spec fn Ride.is_still_down(self, bought: Int, now: Int) -> Bool {
  every row in bought + 1..now + 1 { @at(row) < @at(bought) }
}

// Then they can't be back until the next price, which is a day later at the soonest.
pub spec fn Ride.least_wait(self, bought: Int, now: Int) -> Int {
  (if now + 1 < @end { @day(now + 1) } else { @day(now) + 1 }) - @day(bought)
}

// Nobody who bought in the period had to wait more than this many days to get their money back.
pub spec fn Ride.waits_at_most(self, days: Int) -> Bool {
  every bought in @start..@end {
    every now in bought + 1..@end {
      not @is_still_down(bought, now) or @least_wait(bought, now) <= days
    }
  }
}

// Someone who bought in the period is still down at its last price, and was due to have their money
// back, after this many days, by `today`.
pub spec fn Ride.leaves_someone_due(self, days: Int, today: Int) -> Bool {
  any bought in @start..@end - 1 {
    @is_still_down(bought, @end - 1) and @day(bought) + days <= today
  }
}

// Nobody who bought and sold in the period was left with less than `after` for each `before`.
pub spec fn Ride.keeps_at_least(self, before: Int, after: Int) -> Bool {
  every bought in @start..@end {
    every sold in bought + 1..@end { @keeps(bought, sold, before, after) }
  }
}

pub spec fn Ride.keeps(self, bought: Int, sold: Int, before: Int, after: Int) -> Bool {
  @at(sold) * before >= @at(bought) * after
}

pub proof fn the_worst_decides(ride: Ride, peak: Int, trough: Int, before: Int, after: Int) {
  require ride.is_worst(peak, trough), before > 0
  claim ride.keeps_at_least(before, after) == ride.keeps(peak, trough, before, after)
}

// The rows that a plain scan remembers. The peak is the trough until the value has fallen.
pub spec data Scanned { high: Int, peak: Int, trough: Int }

pub spec fn Ride.plain_scan(self, count: Int) -> Scanned {
  if count <= 1 {
    return Scanned { high: @start, peak: @start, trough: @start }
  }

  (so_far, row) = (@plain_scan(count - 1), @start + count - 1)
  high = if @at(row) >= @at(so_far.high) { row } else { so_far.high }
  if @loses_more(high, row, so_far.peak, so_far.trough) {
    Scanned { high, peak: high, trough: row }
  } else {
    Scanned { ..so_far, high }
  }
}

// Rule 1, in the spec's own words.
pub proof fn a_plain_scan_finds_the_worst(ride: Ride, peak: Int, trough: Int) {
  spec found = ride.plain_scan(ride.end - ride.start)

  require ride.is_worst(peak, trough)

  claim found.peak == peak and found.trough == trough

  a_scan_stops_at_the_worst(ride, peak, trough, ride.end - ride.start)
}

proof fn a_scan_stops_at_the_worst(ride: Ride, peak: Int, trough: Int, count: Int) {
  spec found = ride.plain_scan(count)
  spec end = ride.start + count

  require ride.is_worst(peak, trough), count > 0, end <= ride.end

  claim ride.start <= found.high < end and ride.start <= found.peak <= found.trough < end
  claim every row in ride.start..end { ride.at(row) + Int(row > found.high) <= ride.at(found.high) }
  claim if trough < end { found.peak == peak and found.trough == trough }

  if count > 1 {
    a_scan_stops_at_the_worst(ride, peak, trough, count - 1)
    so_far = ride.plain_scan(count - 1)
    prove ride.wins(peak, trough, found.high, end - 1)
    prove ride.wins(peak, trough, so_far.peak, so_far.trough)
  }
}
