// Why a fund breaks the same decline and recovery limits in any company.
part of comparison

// Rule 7, of one file and one period in any two runs, whatever dates their other files left shared.
pub proof fn other_files_change_no_breach(
  input: Input,
  club: Limits,
  a: Comparison,
  fund_a: Size,
  period_a: Size,
  b: Comparison,
  fund_b: Size,
  period_b: Size,
) {
  require floats.are_exact()
  require fund_a < a.entries.size, period_a < a.spans.size
  require fund_b < b.entries.size, period_b < b.spans.size
  require a.entries[fund_a].is_of(input, a.shared_days, a.spans)
  require b.entries[fund_b].is_of(input, b.shared_days, b.spans)
  require a.spans[period_a].period == b.spans[period_b].period

  spec ours = a.entries[fund_a].risks.truths[period_a].own
  spec theirs = b.entries[fund_b].risks.truths[period_b].own
  claim club.decline_is_broken_on(ours) == club.decline_is_broken_on(theirs)
  claim club.recovery_is_broken_on(ours) == club.recovery_is_broken_on(theirs)

  // If their benchmarks stop on the same day, its recovery is unchecked in both or in neither.
  claim if a.spans[period_a].benchmark_last == b.spans[period_b].benchmark_last {
    club.recovery_is_due_in(a.entries[fund_a].risks.truths[period_a])
      == club.recovery_is_due_in(b.entries[fund_b].risks.truths[period_b])
  }

  prove ours.days == theirs.days and ours.start == theirs.start and ours.end == theirs.end
  prove every row in 0..ours.worth.size {
    ours.at(row) * theirs.at(0) == theirs.at(row) * ours.at(0)
  } by {
    only_the_unit_differs(input.prices, ours.worth, theirs.worth, row)
  }

  if club.decline is some(limit) {
    the_unit_changes_no_decline(ours, theirs, loss.million, loss.left_at(limit))
  }

  if club.recovery_days is some(days) {
    the_unit_changes_no_wait(ours, theirs, days, a.spans[period_a].benchmark_last)
  }
}

proof fn only_the_unit_differs(prices: Prices, ours: [Int], theirs: [Int], row: Int) {
  require prices.give(ours), prices.give(theirs), 0 <= row < ours.size
  claim ours[row] * theirs[0] == theirs[row] * ours[0]

  if row > 0 {
    only_the_unit_differs(prices, ours, theirs, row - 1)
    prove prices.is_followed_on(row, ours[row - 1], ours[row])
    prove prices.is_followed_on(row, theirs[row - 1], theirs[row])
    prove ours[row] * theirs[row - 1] == theirs[row] * ours[row - 1]
  }
}

// Whether they're the same ride, perhaps in different units.
spec fn differ_only_in_unit(ours: Ride, theirs: Ride) -> Bool {
  ours.days == theirs.days
    and ours.start == theirs.start
    and ours.end == theirs.end
    and every row in ours.start..ours.end {
      ours.at(row) * theirs.at(0) == theirs.at(row) * ours.at(0)
    }
}

proof fn the_unit_changes_no_decline(ours: Ride, theirs: Ride, before: Int, after: Int) {
  require differ_only_in_unit(ours, theirs)
  claim ours.keeps_at_least(before, after) == theirs.keeps_at_least(before, after)
}

proof fn the_unit_changes_no_wait(ours: Ride, theirs: Ride, days: Int, today: Int) {
  require differ_only_in_unit(ours, theirs)
  claim ours.waits_at_most(days) == theirs.waits_at_most(days)
  claim ours.leaves_someone_due(days, today) == theirs.leaves_someone_due(days, today)

  prove every bought in ours.start..ours.end {
    every row in bought + 1..ours.end {
      (ours.at(row) < ours.at(bought)) == (theirs.at(row) < theirs.at(bought))
    }
  }
}
