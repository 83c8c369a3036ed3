// A stretch of a history, summarized by its high, its low and its deepest fall. That's all that it
// takes to summarize two neighboring stretches as one.
part lemmas/joining

import ./history { History }

// The rows from `start` up to but not including `end`.
pub data Stretch { start: Size, end: Size } where start < end

pub fn Stretch.size(self) -> Int { @end - @start }

pub data Fall { peak: Size, trough: Size } where peak < trough

// `high` and `low` are rows. `fall` is none if the value never drops.
pub data Summary { rows: Stretch, high: Size, low: Size, fall: Fall? }

// Whether the move from `peak` to `trough` keeps a smaller part of its value than the other does.
pub spec fn loses_more(
  fund: History,
  peak: Int,
  trough: Int,
  other_peak: Int,
  other_trough: Int,
) -> Bool {
  fund.worth(trough) * fund.worth(other_peak) < fund.worth(other_trough) * fund.worth(peak)
}

// Whether one move is reported in preference to another, or is the same move. Of two that are
// equally deep, the one with the earlier trough wins, and then the one with the later peak.
pub spec fn wins(
  fund: History,
  peak: Int,
  trough: Int,
  other_peak: Int,
  other_trough: Int,
) -> Bool {
  if trough < other_trough or (trough == other_trough and peak >= other_peak) {
    not loses_more(fund, other_peak, other_trough, peak, trough)
  } else {
    loses_more(fund, peak, trough, other_peak, other_trough)
  }
}

pub spec fn is_last_high(fund: History, start: Int, end: Int, high: Int) -> Bool {
  start <= high < end and every row in start..end {
    if row <= high {
      fund.worth(row) <= fund.worth(high)
    } else {
      fund.worth(row) < fund.worth(high)
    }
  }
}

pub spec fn is_first_low(fund: History, start: Int, end: Int, low: Int) -> Bool {
  start <= low < end and every row in start..end {
    if row >= low { fund.worth(row) >= fund.worth(low) } else { fund.worth(row) > fund.worth(low) }
  }
}

// The worst decline by its definition: a loss that wins against every pair of rows.
pub spec fn is_worst_fall(fund: History, start: Int, end: Int, worst: Fall?) -> Bool {
  fall = worst else return every a in start..end {
    every b in a + 1..end { fund.worth(b) >= fund.worth(a) }
  }

  start <= fall.peak < fall.trough < end
    and fund.worth(fall.trough) < fund.worth(fall.peak)
    and every a in start..end {
      every b in a + 1..end { wins(fund, fall.peak, fall.trough, a, b) }
    }
}

pub spec fn Summary.is_true_of(self, fund: History) -> Bool {
  is_last_high(fund, @rows.start, @rows.end, @high)
    and is_first_low(fund, @rows.start, @rows.end, @low)
    and is_worst_fall(fund, @rows.start, @rows.end, @fall)
}

// Compares by cross-multiplying, since rounded ratios could break a tie or make one.
pub fn Fall.is_deeper(self, other: Fall, fund: History) -> Bool {
  claim result == loses_more(fund, @peak, @trough, other.peak, other.trough)

  if fund.is_same_era(@peak, @trough) and fund.is_same_era(other.peak, other.trough) {
    return i128(fund.closes[@trough]) * fund.closes[other.peak]
      < i128(fund.closes[other.trough]) * fund.closes[@peak]
  }

  fund.product_bounds(@trough, other.peak).is_below(fund.product_bounds(other.trough, @peak))
    else fund.change(@peak, @trough).is_below(fund.change(other.peak, other.trough))
}

pub fn Fall.wins_against(self, other: Fall, fund: History) -> Bool {
  claim result == wins(fund, @peak, @trough, other.peak, other.trough)

  wins_tie = @trough < other.trough or (@trough == other.trough and @peak >= other.peak)
  if wins_tie { not other.is_deeper(self, fund) } else { @is_deeper(other, fund) }
}

fn worse_of(fund: History, a: Fall?, b: Fall?) -> Fall? {
  first = a else return b
  second = b else return a
  if first.wins_against(second, fund) { a } else { b }
}

// Summarizes two stretches as one.
pub fn join(fund: History, left: Summary, right: Summary) -> Summary {
  require left.rows.end == right.rows.start
  claim result.rows.start == left.rows.start and result.rows.end == right.rows.end
  claim if left.is_true_of(fund) and right.is_true_of(fund) { result.is_true_of(fund) }

  // The worst fall that crosses from one into the other goes from the left high to the right low.
  crossing: Fall? = if fund.is_below(right.low, left.high) {
    Fall { peak: left.high, trough: right.low }
  } else {
    none
  }

  fall = worse_of(fund, worse_of(fund, left.fall, crossing), right.fall)
  proof three_candidates_are_enough(fund, left, right, fall)
  Summary {
    rows: Stretch { start: left.rows.start, end: right.rows.end },
    high: if fund.is_below(right.high, left.high) { left.high } else { right.high },
    low: if fund.is_below(right.low, left.low) { right.low } else { left.low },
    fall,
  }
}

fn single(row: Size) -> Summary {
  Summary { rows: Stretch { start: row, end: row + 1 }, high: row, low: row, fall: none }
}

// Summarizes a stretch from its rows. It joins by halves, so that few joins reach across eras.
pub fn scan(fund: History, rows: Stretch) -> Summary {
  claim result.rows == rows and result.is_true_of(fund)

  if rows.size() > 1 and not fund.is_same_era(rows.start, rows.end - 1) {
    middle = rows.start + rows.size() / 2
    left = scan(fund, Stretch { start: rows.start, end: middle })
    return join(fund, left, scan(fund, Stretch { start: middle, end: rows.end }))
  }

  var so_far = single(rows.start)
  for row in rows.start + 1..rows.end { so_far = join(fund, so_far, single(row)) }

  so_far
}
