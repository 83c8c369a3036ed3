// Why what's been found, once it covers every row, is what rides.stet defines.
part of search

spec fn Scope.ride(self) -> Ride { rides.over(@days, @fund.worths(), @period) }

spec fn Scope.is_trough(self, dip: Dip, trough: Int) -> Bool {
  dip.peak < trough < dip.end()
    and identical(@at(trough), dip.move.after)
    and every row in dip.peak..trough { @at(row) > dip.move.after }
}

proof fn rows_compare(scope: Scope, a: Int, b: Int) {
  spec ride = scope.ride()

  require floats.are_exact(), 0 <= a < scope.period.end, 0 <= b < scope.period.end

  claim ride.at(a) == floats.whole(scope.at(a)) and ride.at(b) == floats.whole(scope.at(b))
  claim (ride.at(a) < ride.at(b)) == (scope.at(a) < scope.at(b))
  claim (ride.at(a) <= ride.at(b)) == (scope.at(a) <= scope.at(b))

  floats.compares_as_whole(scope.at(a), scope.at(b))
}

proof fn the_last_high_is_highest(scope: Scope) {
  spec ride = scope.ride()
  spec peak = scope.peak_at(ride.end - 1)

  require floats.are_exact()

  claim every row in ride.start..ride.end { ride.at(row) + Int(row > peak) <= ride.at(peak) } by {
    rows_compare(scope, row, peak)
  }
}

proof fn a_dip_is_a_decline(scope: Scope, dip: Dip, trough: Int) {
  spec ride = scope.ride()

  require floats.are_exact(), scope.has(dip), scope.is_trough(dip, trough)

  claim ride.is_decline(dip.peak, trough, dip.last, dip.has_recovered)
  claim loss.Loss.floats(dip.move).is_between(ride.at(dip.peak), ride.at(trough))

  rows_compare(scope, dip.peak, trough)
}

// Whoever bought before a row and lost on it would have lost at least as much from its high.
proof fn a_cover_bounds_each_buyer(scope: Scope, found: Found, a: Int, b: Int) {
  spec kept = floats.kept(scope.at(a), scope.at(b))
  spec peak = scope.peak_at(b)

  require floats.are_exact(), scope.period.start <= a < b < scope.period.end
  require found.covers(scope, b), scope.at(b) < scope.at(a)

  claim found.best_rank() < rank_of(kept, 0)
    or (found.best_rank() <= rank_of(kept, peak)
      and a <= peak < b
      and scope.at(a) == scope.at(peak))

  floats.wider_falls_keep_less(scope.at(peak), scope.at(b), scope.at(a), scope.at(b))
}

proof fn the_best_wins(scope: Scope, found: Found, dip: Dip, trough: Int, a: Int, b: Int) {
  require floats.are_exact(), scope.has(dip), scope.is_trough(dip, trough)
  require dip.rank() <= found.best_rank(),
    scope.period.start <= a < b < scope.period.end,
    found.covers(scope, b)
  claim scope.ride().wins(dip.peak, trough, a, b)

  (high, low, bought, sold) = (scope.at(dip.peak), scope.at(trough), scope.at(a), scope.at(b))
  floats.only_falls_lose(high, low)
  floats.only_falls_lose(bought, sold)
  if sold < bought { a_cover_bounds_each_buyer(scope, found, a, b) }
  if bought <= high and low <= sold { floats.wider_falls_keep_less(high, low, bought, sold) }
  wins_tie = trough < b or (trough == b and dip.peak >= a)
  prove floats.kept(high, low) + Int(not wins_tie) <= floats.kept(bought, sold)

  floats.kept_is_in_order(high, low, bought, sold)
  floats.kept_is_in_order(bought, sold, high, low)
}

proof fn the_best_is_the_worst(scope: Scope, found: Found, dip: Dip, trough: Int) {
  require floats.are_exact(),
    scope.has(dip),
    scope.is_trough(dip, trough),
    dip.rank() <= found.best_rank()
  require every row in scope.period.start..scope.period.end { found.covers(scope, row) }
  claim scope.ride().is_worst(dip.peak, trough)

  prove every a in scope.period.start..scope.period.end {
    every b in a + 1..scope.period.end { scope.ride().wins(dip.peak, trough, a, b) }
  } by {
    the_best_wins(scope, found, dip, trough, a, b)
  }
}

proof fn nothing_is_missed(scope: Scope, found: Found) {
  spec ride = scope.ride()
  spec floor = found.wanted.floor

  require floats.are_exact(), found.is_sound(scope)
  require every row in ride.start..ride.end { found.covers(scope, row) }

  claim if found.deepest.size == 0 {
    ride.keeps_at_least(floats.whole(floor.before), floats.whole(floor.after))
  }

  claim ride.waits_at_most((found.length + 1) / 2)

  if found.deepest.size == 0 {
    prove every a in ride.start..ride.end {
      every b in a + 1..ride.end {
        ride.keeps(a, b, floats.whole(floor.before), floats.whole(floor.after))
      }
    } by {
      floats.only_falls_lose(floor.before, floor.after)
      if scope.at(b) < scope.at(a) { a_cover_bounds_each_buyer(scope, found, a, b) }
      rows_compare(scope, a, b)
      floats.kept_is_in_order(scope.at(a), scope.at(b), floor.before, floor.after)
    }
  }

  prove every a in ride.start..ride.end {
    every b in a + 1..ride.end {
      if ride.is_still_down(a, b) { ride.least_wait(a, b) <= (found.length + 1) / 2 }
    }
  } by {
    rows_compare(scope, scope.peak_at(b), a)
  }
}
