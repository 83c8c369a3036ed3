// Why a join only has to compare three falls.
part of summary

proof fn winning_is_transitive(fund: History, a: Int, b: Int, c: Int, d: Int, e: Int, f: Int) {
  require wins(fund, a, b, c, d), wins(fund, c, d, e, f)

  about wins(fund, a, b, c, d), wins(fund, c, d, e, f)
  claim wins(fund, a, b, e, f)
}

proof fn high_to_low_wins_across(fund: History, left: Summary, right: Summary, a: Int, b: Int) {
  require is_last_high(fund, left.rows.start, left.rows.end, left.high)
  require is_first_low(fund, right.rows.start, right.rows.end, right.low)
  require left.rows.start <= a < left.rows.end, right.rows.start <= b < right.rows.end
  claim wins(fund, left.high, right.low, a, b)
}

// Whether `chosen` wins against this move, if the move is a loss.
spec fn covers(fund: History, chosen: Fall?, a: Int, b: Int) -> Bool {
  fund.worth(b) >= fund.worth(a)
    or (chosen is some(fall) and wins(fund, fall.peak, fall.trough, a, b))
}

// Whether `chosen` covers the left fall, the right fall and the fall that crosses between them.
spec fn is_best_candidate(fund: History, left: Summary, right: Summary, chosen: Fall?) -> Bool {
  covers(fund, chosen, left.high, right.low)
    and (if left.fall is some(fall) { covers(fund, chosen, fall.peak, fall.trough) } else { true })
    and (if right.fall is some(fall) { covers(fund, chosen, fall.peak, fall.trough) } else { true })
    and (if chosen is some(fall) {
      left.rows.start <= fall.peak
        and fall.trough < right.rows.end
        and fund.worth(fall.trough) < fund.worth(fall.peak)
    } else {
      true
    })
}

proof fn best_candidate_covers(
  fund: History,
  left: Summary,
  right: Summary,
  chosen: Fall?,
  a: Int,
  b: Int,
) {
  require left.is_true_of(fund), right.is_true_of(fund), left.rows.end == right.rows.start
  require is_best_candidate(fund, left, right, chosen), left.rows.start <= a < b < right.rows.end
  claim if chosen is some(fall) {
    wins(fund, fall.peak, fall.trough, a, b)
  } else {
    fund.worth(b) >= fund.worth(a)
  }

  // A pair that's all on one side already loses to that side's own fall.
  if a < left.rows.end <= b { high_to_low_wins_across(fund, left, right, a, b) }
}

proof fn three_candidates_are_enough(fund: History, left: Summary, right: Summary, chosen: Fall?) {
  require left.rows.end == right.rows.start
  claim if left.is_true_of(fund)
      and right.is_true_of(fund)
      and is_best_candidate(fund, left, right, chosen) {
    is_worst_fall(fund, left.rows.start, right.rows.end, chosen)
  }

  if left.is_true_of(fund)
      and right.is_true_of(fund)
      and is_best_candidate(fund, left, right, chosen) {
    prove every a in left.rows.start..right.rows.end {
      every b in a + 1..right.rows.end {
        if chosen is some(fall) {
          wins(fund, fall.peak, fall.trough, a, b)
        } else {
          fund.worth(b) >= fund.worth(a)
        }
      }
    } by {
      best_candidate_covers(fund, left, right, chosen, a, b)
    }
  }
}

// A join with a single row, which is all that the vector kernel does.
pub proof fn a_row_is_joined(fund: History, left: Summary, next: Summary) {
  spec row = left.rows.end
  spec is_deeper = if left.fall is some(fall) {
    loses_more(fund, left.high, row, fall.peak, fall.trough)
  } else {
    fund.worth(row) < fund.worth(left.high)
  }

  require left.is_true_of(fund), next.rows.start == left.rows.start, next.rows.end == row + 1
  require next.high == if fund.worth(row) >= fund.worth(left.high) { row } else { left.high }
  require next.low == if fund.worth(row) < fund.worth(left.low) { row } else { left.low }
  require if is_deeper {
    next.fall is some(fall) and fall.peak == left.high and fall.trough == row
  } else {
    next.fall == left.fall
  }

  claim next.is_true_of(fund)

  prove is_best_candidate(fund, left, single(row), next.fall)
  three_candidates_are_enough(fund, left, single(row), next.fall)
}
