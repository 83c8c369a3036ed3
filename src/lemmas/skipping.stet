// Why a block or a row that the search skips can't hold the worst decline, or the longest.
//
// A plain scan would weigh each row against the high before it. A row is *covered* once what has
// been found is at least as deep as that, and at least as long. The search covers every row.
part of search

spec fn Scope.at(self, row: Int) -> F64 { @fund.at(row) }

spec fn Scope.day(self, row: Int) -> Int {
  if 0 <= row < @days.size { @days[row] } else { 0 }
}

spec fn Scope.last_block(self) -> Int { (@period.end - 1) / block_size }

// The row of the period's last high, as of this row.
spec fn Scope.peak_at(self, row: Int) -> Int {
  opaque

  claim @period.start <= result <= max(row, @period.start)
  claim every other in @period.start..row + 1 {
    if other <= result { @at(other) <= @at(result) } else { @at(other) < @at(result) }
  }

  if row <= @period.start { return @period.start }
  earlier = @peak_at(row - 1)
  if @at(row) >= @at(earlier) { row } else { earlier }
}

// The deeper of two declines has the lower rank, and so does the earlier of two that tie.
spec fn rank_of(kept: Int, peak: Int) -> Int { kept * (1 << 57) + peak }
spec fn Dip.rank(self) -> Int { rank_of(@move.kept(), @peak) }

// The row after the last one on which it was down.
spec fn Dip.end(self) -> Int { @last + Int(not @has_recovered) }

spec fn Scope.length_until(self, peak: Int, end: Int) -> Int {
  if end < @period.end {
    2 * (@day(end) - @day(peak))
  } else {
    2 * (@day(end - 1) - @day(peak)) + 1
  }
}

spec fn Scope.length_of(self, dip: Dip) -> Int { @length_until(dip.peak, dip.end()) }

spec fn Scope.is_down_until(self, peak: Int, end: Int) -> Bool {
  peak < end <= @period.end
    and (end == @period.end or @at(end) >= @at(peak))
    and every row in peak + 1..end { @at(row) < @at(peak) }
}

// Whether it's one of the period's declines.
spec fn Scope.has(self, dip: Dip) -> Bool {
  dip.move.is_whole()
    and dip.move.after < dip.move.before
    and @period.start <= dip.peak
    and dip.has_recovered == (dip.end() < @period.end)
    and identical(dip.move.before, @at(dip.peak))
    and (every row in @period.start..dip.peak { @at(row) <= @at(dip.peak) })
    and @is_down_until(dip.peak, dip.end())
    and series.is_low(@fund.values, dip.peak, dip.end(), dip.move.after)
}

spec fn Scope.is_heap_of(self, dips: [Dip]) -> Bool {
  (every dip in dips { @has(dip) })
    and (not floats.are_exact() or is_heap(dips, (a, b) => a.is_milder(b)))
}

spec fn least_rank(dips: [Dip], bar: Int) -> Int {
  opaque

  claim result <= bar and every dip in dips { result <= dip.rank() }
  claim result == bar or any dip in dips { result == dip.rank() }

  last = dips.last() else return bar
  min(least_rank(dips[..dips.size - 1], bar), last.rank())
}

// Only a decline whose rank is below this is wanted.
spec fn Found.bar(self) -> Int { rank_of(@wanted.floor.kept(), 0) }
spec fn Found.best_rank(self) -> Int { least_rank(@deepest.items(), @bar()) }

spec fn Found.is_sound(self, scope: Scope) -> Bool {
  @count > 0
    and @wanted.is_sound()
    and @floor.is_whole()
    and scope.is_heap_of(@deepest.items())
    and (@deepest.size >= @count or identical(@floor, @wanted.floor))
    and (not floats.are_exact() or @best_rank() < rank_of(@floor.kept() + 1, 0))
    and (not floats.are_exact() or @deepest.size == 0 or @best_rank() < @bar())
    and if @longest is some(dip) {
      scope.has(dip) and @length == scope.length_of(dip)
    } else {
      not (@wanted.patience is some(limit) and @length != 2 * limit)
    }
}

spec fn Found.rules_out(self, rank: Int, lasted: Int) -> Bool {
  (not floats.are_exact() or @best_rank() <= rank) and @length >= lasted
}

spec fn Found.improves_on(self, earlier: Found) -> Bool {
  identical(@wanted, earlier.wanted) and @rules_out(earlier.best_rank(), earlier.length)
}

spec fn Found.covers(self, scope: Scope, row: Int) -> Bool {
  peak = scope.peak_at(row)
  rank = rank_of(floats.kept(scope.at(peak), scope.at(row)), peak)
  peak == row or @rules_out(rank, scope.length_until(peak, row + 1))
}

spec fn Found.covers_fall_from(self, scope: Scope, peak: Int) -> Bool {
  every row in scope.period.start..scope.period.end {
    scope.peak_at(row) != peak or @covers(scope, row)
  }
}

spec fn Found.covers_within(self, scope: Scope, climb: Climb, end: Int) -> Bool {
  every row in scope.period.start..end {
    scope.peak_at(row) < climb.block * block_size or @covers(scope, row)
  }
}

spec fn Found.outlasts(self, scope: Scope, first_block: Size, last_block: Size) -> Bool {
  @length > 2 * (scope.day(scope.end_of(last_block) - 1) - scope.day(first_block * block_size))
}

spec fn Scope.top_of(self, climb: Climb) -> Int { @peak_at(@end_of(climb.block) - 1) }

spec fn Scope.climbs_in(self, climb: Climb) -> Bool {
  first = climb.block * block_size
  @period.start / block_size <= climb.block <= @last_block()
    and @top_of(climb) >= first
    and identical(climb.high, @at(@top_of(climb)))
    and climb.earlier_high == if first > @period.start { @at(@peak_at(first - 1)) } else { 0.0 }
}

// Whether the row is left for `add_within`.
spec fn Scope.is_within(self, climb: Climb, row: Int) -> Bool {
  @period.start <= row < @top_of(climb) and @peak_at(row) >= climb.block * block_size
}

spec fn Scope.is_put_off(self, climbs: [Climb], done: Size, row: Int) -> Bool {
  any at in done..climbs.size { @is_within(climbs[at], row) }
}

// Each row whose high is before `end` is covered, or is left for `add_within`.
spec fn Found.has_passed(self, scope: Scope, climbs: [Climb], end: Int) -> Bool {
  every row in scope.period.start..scope.period.end {
    scope.peak_at(row) >= end or @covers(scope, row) or scope.is_put_off(climbs, 0, row)
  }
}

// The blocks between the climb and `next` are below its high, and `low` is their low.
spec fn Scope.stays_down(self, climb: Climb, low: F64, next: Int) -> Bool {
  (start, end) = ((climb.block + 1) * block_size, next * block_size)
  (identical(low, climb.high) or series.is_among(@fund.values, start, end, low))
    and every row in start..end { low <= @at(row) < climb.high }
}

spec fn Scope.is_leg(self, climb: Climb, low: F64, last: Int) -> Bool {
  climb.block <= last <= @last_block()
    and @stays_down(climb, low, last)
    and (last == @last_block()
      or (climb.block < last
        and any row in last * block_size..(last + 1) * block_size { @at(row) >= climb.high }))
}

proof fn ranks_order_dips(scope: Scope, dips: [Dip]) {
  require every dip in dips { scope.has(dip) }
  claim if floats.are_exact() { is_strict_weak_order(dips, (a, b) => a.is_milder(b)) }
}

proof fn order_is_ignored(dips: [Dip], others: [Dip], bar: Int) {
  require is_permutation(dips, others)
  claim least_rank(dips, bar) == least_rank(others, bar)
}

proof fn the_first_block_climbs(scope: Scope, climb: Climb) {
  require climb.block == scope.period.start / block_size, climb.earlier_high == 0.0
  require series.is_high(
    scope.fund.values,
    scope.period.start,
    scope.end_of(climb.block),
    climb.high,
  )
  claim scope.climbs_in(climb)
}

proof fn the_next_block_climbs(scope: Scope, climb: Climb, next: Size, high: F64) {
  require scope.climbs_in(climb), climb.block < next <= scope.last_block(), not high < climb.high
  require every row in (climb.block + 1) * block_size..next * block_size {
    scope.at(row) < climb.high
  }

  require series.is_high(scope.fund.values, next * block_size, scope.end_of(next), high)
  claim scope.climbs_in(Climb { block: next, earlier_high: climb.high, high })
}

// A row whose high is in the climb's block is in its leg, or else is before its last high. No row
// has its high in the blocks that stay below that.
proof fn a_climb_is_passed(
  scope: Scope,
  before: Found,
  after: Found,
  climbs: [Climb],
  climb: Climb,
  next: Int,
) {
  require scope.climbs_in(climb), before.has_passed(scope, climbs, climb.block * block_size)
  require after.improves_on(before), after.covers_fall_from(scope, scope.top_of(climb))
  require every row in (climb.block + 1) * block_size..min(next * block_size, scope.period.end) {
    scope.at(row) < climb.high
  }

  claim after.has_passed(scope, climbs + [climb], next * block_size)
}

proof fn a_dip_covers_its_rows(scope: Scope, found: Found, dip: Dip) {
  require scope.has(dip), found.rules_out(dip.rank(), scope.length_of(dip))
  claim found.covers_fall_from(scope, dip.peak)
  claim every row in dip.peak..dip.end() { scope.peak_at(row) == dip.peak }
  claim if dip.has_recovered { scope.peak_at(dip.last) == dip.last }

  prove every row in scope.period.start..scope.period.end {
    if scope.peak_at(row) == dip.peak { found.covers(scope, row) }
  } by {
    prove dip.peak <= row < dip.end()
    if floats.are_exact() {
      floats.wider_falls_keep_less(dip.move.before, dip.move.after, dip.move.before, scope.at(row))
    }
  }
}

// A row is covered if its fall is no deeper than one that's too mild, and its blocks are too short.
proof fn bounds_cover_a_row(
  scope: Scope,
  found: Found,
  row: Int,
  bound: Move,
  first_block: Size,
  last_block: Size,
) {
  spec peak = scope.peak_at(row)

  require found.is_sound(scope), first_block * block_size <= peak < row < scope.end_of(last_block)
  require row + 1 < scope.end_of(last_block) or row + 1 == scope.period.end
  require found.outlasts(scope, first_block, last_block),
    bound.is_whole(),
    not found.may_take_fall(bound)
  require not floats.are_exact() or bound.kept() <= floats.kept(scope.at(peak), scope.at(row))

  claim found.covers(scope, row)

  if floats.are_exact() {
    floats.only_falls_lose(scope.at(peak), scope.at(row))
    floats.only_falls_lose(bound.before, bound.after)
  }
}

proof fn a_leg_can_be_skipped(
  scope: Scope,
  found: Found,
  climb: Climb,
  low: F64,
  last: Size,
  across: Move,
  within: Move,
) {
  spec first = climb.block * block_size

  require found.is_sound(scope), scope.climbs_in(climb), scope.is_leg(climb, low, last)
  require identical(across, Move { before: climb.high, after: lower(low, scope.fund.lows[last]) })
  require series.bounds_falls(
    scope.fund.values,
    first,
    first + block_size,
    within.before,
    within.after,
  )
  require not found.may_take_fall(across),
    not found.may_take_fall(within),
    found.outlasts(scope, climb.block, last)

  claim found.covers_fall_from(scope, scope.top_of(climb))

  prove floats.is_value(across.after)
  prove every row in scope.top_of(climb) + 1..scope.period.end {
    if scope.peak_at(row) == scope.top_of(climb) { found.covers(scope, row) }
  } by {
    prove row < scope.end_of(last) and (row + 1 < scope.end_of(last) or row + 1 == scope.period.end)
    if row < first + block_size {
      bounds_cover_a_row(scope, found, row, within, climb.block, last)
    } else {
      if floats.are_exact() {
        floats.wider_falls_keep_less(climb.high, across.after, climb.high, scope.at(row))
      }

      bounds_cover_a_row(scope, found, row, across, climb.block, last)
    }
  }
}

proof fn a_block_can_be_skipped(scope: Scope, found: Found, climb: Climb, within: Move) {
  spec first = climb.block * block_size

  require found.is_sound(scope), scope.climbs_in(climb)
  require series.bounds_falls(
    scope.fund.values,
    first,
    first + block_size,
    within.before,
    within.after,
  )
  require not found.may_take_fall(within), found.outlasts(scope, climb.block, climb.block)

  claim found.covers_within(scope, climb, scope.top_of(climb))

  prove every row in scope.period.start..scope.top_of(climb) {
    if first <= scope.peak_at(row) < row { found.covers(scope, row) }
  } by {
    bounds_cover_a_row(scope, found, row, within, climb.block, climb.block)
  }
}

proof fn a_row_can_be_skipped(
  scope: Scope,
  found: Found,
  climb: Climb,
  row: Int,
  may_be_long: Bool,
) {
  spec value = scope.at(row)
  spec high = scope.at(scope.peak_at(row))
  spec floor = if may_be_long { loss.no_move } else { found.floor }

  require found.is_sound(scope),
    scope.climbs_in(climb),
    scope.period.start <= row <= scope.top_of(climb)
  require scope.peak_at(row) >= climb.block * block_size
  require may_be_long or found.outlasts(scope, climb.block, climb.block)
  require not (value < high and value * floor.before <= high * floor.after)

  claim found.covers(scope, row)

  prove value * 1.0 == value and high * 1.0 == high
  if floats.are_exact() {
    floats.moves_compare(high, value, found.floor.before, found.floor.after)
  }
}
