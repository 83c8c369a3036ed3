// Finds a period's deepest and longest declines by joining a series' block summaries.
//
// A leg runs from a block that has a new high to the next block that gets back there. Joining its
// summaries shows how deep the decline from that high can be, and its dates show how long. Only if
// that could beat what's been found are its first and last blocks looked into. The declines that
// begin and end within one block come last, since by then few blocks are deep enough to matter.
part lemmas/skipping, lemmas/reporting

import time { DayNumber }
import ./dates
import ./episodes { Episode, Episodes, Slump }
import ./floats
import ./loss { Move }
import ./rides { Ride }
import ./series { Series, block_size, higher, lower }
import ./summary { Stretch }

// Asks for the `count` deepest declines that are deeper than `floor`, and the longest if it wasn't
// over within `patience` days.
pub data Wanted { count: Size, floor: Move, patience: Size? } where count > 0

pub spec fn Wanted.is_sound(self) -> Bool { @floor.is_whole() and @floor.after <= @floor.before }

pub spec fn Wanted.is_met_by(self, found: Episodes, ride: Ride) -> Bool {
  episodes.begin_with_worst(
    found.deepest,
    ride,
    floats.whole(@floor.before),
    floats.whole(@floor.after),
  )
    and episodes.is_slump(found.slump, ride)
    and if @patience is some(limit) {
      episodes.is_longest(found.longest, ride, limit)
    } else {
      true
    }
}

// What's being searched. `days` has the day of each of the series' rows.
type Scope { fund: read Series, days: [DayNumber], period: Stretch }
  claim @period.end <= @days.size and @days.size == @fund.size and dates.is_rising(@days)

// `last` is the row of the recovery, or the period's last row if there wasn't one.
type Dip { move: Move, peak: Size, last: Size, has_recovered: Bool }

inline fn Dip.is_milder(self, other: Dip) -> Bool {
  claim if floats.are_exact() and @move.is_whole() and other.move.is_whole() {
    result == (@rank() > other.rank())
  }

  if @peak > other.peak { not @move.is_deeper(other.move) } else { other.move.is_deeper(@move) }
}

// Of two declines that have lasted as many days, one that isn't over is the longer.
inline fn length(days: Int, has_recovered: Bool) -> Int { 2 * days + Int(not has_recovered) }

// The best so far, and what the next has to reach. Of two that tie, the earlier is the better.
type Found {
  wanted: ProofOnly<Wanted>,
  count: Size,
  deepest: Heap<Dip>,
  floor: Move,
  longest: Dip? = none,
  length: Int,
}

inline fn Found.may_take_fall(self, move: Move) -> Bool {
  (move.after < move.before) & (not @floor.is_deeper(move))
}

// Whether a decline that lies within these blocks could be the longest.
inline fn Found.may_take_span(self, scope: Scope, first_block: Size, last_block: Size) -> Bool {
  claim result or @outlasts(scope, first_block, last_block)

  (first, last) = (first_block * block_size, scope.end_of(last_block) - 1)
  @length < Int.max_value() and length(scope.days[last] - scope.days[first], false) >= @length
}

inline fn Scope.end_of(self, block: Size) -> Int { min((block + 1) * block_size, @period.end) }

inline fn Found.add(edit self, scope: Scope, dip: Dip) {
  proved require @is_sound(scope), scope.has(dip)
  claim @is_sound(scope) and @improves_on(old self)
  claim @rules_out(dip.rank(), scope.length_of(dip))

  if not @floor.is_deeper(dip.move) { @add_deep(scope, dip) }
  if @length == Int.max_value() { return }
  lasted = length(scope.days[dip.last] - scope.days[dip.peak], dip.has_recovered)
  if lasted > @length or (lasted == @length and @longest is some(best) and dip.peak < best.peak) {
    (@longest, @length) = (dip, lasted)
  }
}

// The mildest of those that are kept is on top, ready to give way.
inline fn Found.add_deep(edit self, _scope: Scope, dip: Dip) {
  proved require @is_sound(_scope), _scope.has(dip)
  claim @is_sound(_scope) and @improves_on(old self)
  claim if floats.are_exact() { @best_rank() <= dip.rank() }

  spec before = @deepest.items()
  proof ranks_order_dips(_scope, before + [dip])
  if @deepest.size < @count {
    if dip.move.is_deeper(@floor) {
      @deepest.push(dip, (a, b) => a.is_milder(b))
      proof order_is_ignored(@deepest.items(), before + [dip], @bar())
    }
  } else if @deepest.peek() is some(mildest) and mildest.is_milder(dip) {
    proof ranks_order_dips(_scope, before.with_item_at(0, dip))
    _ = @deepest.replace_first(dip, (a, b) => a.is_milder(b))
    proof order_is_ignored(@deepest.items(), before.with_item_at(0, dip), @bar())
  }

  if @deepest.size == @count and @deepest.peek() is some(mildest) { @floor = mildest.move }
}

// A block whose `high` is a new one for the period, where the high had been `earlier_high`.
type Climb { block: Size, earlier_high: F64, high: F64 }

// `days` has the day of each of the series' rows.
pub simd fn find(fund: Series, days: [DayNumber], period: Stretch, wanted: Wanted) -> Episodes {
  proved require period.end <= days.size, days.size == fund.size, dates.is_rising(days)
  proved require wanted.is_sound()
  claim if floats.are_exact() {
    wanted.is_met_by(result, rides.over(days, fund.worths(), period))
  }

  scope = Scope { fund, days, period }
  var found = Found {
    wanted: proof_only(wanted),
    count: wanted.count,
    deepest: Heap(),
    floor: wanted.floor,
    length: wanted.patience.map(limit => length(limit, true)) else Int.max_value(),
  }

  climbs = found.add_legs(scope)
  for at, climb in climbs {
    invariant every row in period.start..period.end {
      found.covers(scope, row) or scope.is_put_off(climbs, at, row)
    }

    found.add_within(scope, climb)
  }

  found.into_episodes(scope, scope.slump(climbs[climbs.size - 1]))
}

// `climb` has the period's last high.
inline fn Scope.slump(self, climb: Climb) -> Slump? {
  proved require @climbs_in(climb), @top_of(climb) == @peak_at(@period.end - 1)
  claim if floats.are_exact() { episodes.is_slump(result, @ride()) }

  (peak, last) = (@fund.last_up_to(climb.block, climb.high, @period.end), @period.end - 1)
  prove peak == @peak_at(last)
  proof if floats.are_exact() { the_last_high_is_highest(self) }
  if peak == last { none } else { Slump { peak: i32(@days[peak]), last: i32(@days[last]) } }
}

// Adds the decline from each climb's last high, and returns the climbs.
inline fn Found.add_legs(edit self, scope: Scope) -> List<Climb> {
  proved require @is_sound(scope)
  claim @is_sound(scope) and @improves_on(old self)
  claim every climb in result { scope.climbs_in(climb) }
  claim result.last() is some(climb) and scope.top_of(climb) == scope.peak_at(scope.period.end - 1)
  claim every row in scope.period.start..scope.period.end {
    @covers(scope, row) or scope.is_put_off(result, 0, row)
  }

  period = scope.period
  (first_block, last_block) = (period.start / block_size, (period.end - 1) / block_size)
  var climbs = List<Climb>()
  climbs.reserve_exact(min(last_block - first_block + 1, 64))
  var climb = Climb {
    block: first_block,
    earlier_high: 0.0,
    high: scope.fund.high_in(first_block, period.start, period.end),
  }

  proof the_first_block_climbs(scope, climb)
  loop {
    invariant @is_sound(scope) and @improves_on(old self)
    invariant scope.climbs_in(climb) and every earlier in climbs { scope.climbs_in(earlier) }
    invariant @has_passed(scope, climbs, climb.block * block_size)

    (next, low) = scope.leg_from(climb, last_block)
    spec before = self
    @add_leg(scope, climb, low, next)
    proof a_climb_is_passed(scope, before, self, climbs, climb, next)
    climbs.push(climb)
    if next == climb.block { break }

    // The last block's summary may cover rows that are after the period.
    high = if next < last_block {
      scope.fund.highs[next]
    } else {
      scope.fund.high_in(next, period.start, period.end)
    }

    if high < climb.high {
      proof a_climb_is_passed(scope, before, self, climbs[..climbs.size - 1], climb, next + 1)
      break
    }

    proof the_next_block_climbs(scope, climb, next, high)
    climb = Climb { block: next, earlier_high: climb.high, high }
  }

  climbs
}

// Returns the next block that gets back to the climb's high, or else the period's last, and the
// low of the blocks between.
inline fn Scope.leg_from(self, climb: Climb, last_block: Size) -> (Size, F64) {
  proved require @climbs_in(climb), last_block == @last_block()
  claim @is_leg(climb, result.1, result.0)

  var next = climb.block + 1, low = climb.high
  while next < last_block and @fund.highs[next] < climb.high {
    invariant climb.block < next <= max(last_block, climb.block + 1)
      and @stays_down(climb, low, next)

    low = lower(low, @fund.lows[next])
    next += 1
  }

  (min(next, last_block), low)
}

// Adds the decline from the climb's last high, which ends in block `last`. `low` is that of the
// blocks between.
inline fn Found.add_leg(edit self, scope: Scope, climb: Climb, low: F64, last: Size) {
  proved require @is_sound(scope), scope.climbs_in(climb), scope.is_leg(climb, low, last)
  claim @is_sound(scope)
    and @improves_on(old self)
    and @covers_fall_from(scope, scope.top_of(climb))

  fund = scope.fund
  across = Move { before: climb.high, after: lower(low, fund.lows[last]) }
  within = fund.fall(climb.block)
  if not (@may_take_fall(across) | @may_take_fall(within))
      and not @may_take_span(scope, climb.block, last) {
    proof a_leg_can_be_skipped(scope, self, climb, low, last, across, within)
    return
  }

  dip = scope.dip_of_leg(climb, low, last)
  if dip.move.after == dip.move.before { return }
  @add(scope, dip)
  proof a_dip_covers_its_rows(scope, self, dip)
}

// The result doesn't move if the fund didn't fall from the climb's last high.
inline fn Scope.dip_of_leg(self, climb: Climb, low: F64, last: Size) -> Dip {
  proved require @climbs_in(climb), @is_leg(climb, low, last)
  claim result.peak == @top_of(climb)
  claim if result.move.after == result.move.before {
    every row in result.peak + 1..@period.end { @peak_at(row) != result.peak }
  } else {
    @has(result)
  }

  peak = @fund.last_up_to(climb.block, climb.high, @period.end)
  prove peak == @top_of(climb)
  back = min(@fund.first_up_to(last, climb.high, peak + 1), @period.end)
  prove back >= last * block_size and @is_down_until(peak, back)
  after = lower(low, lower(@fund.low_in(climb.block, peak, back), @fund.low_in(last, peak, back)))
  prove series.is_low(@fund.values, peak, back, after)
  Dip {
    move: Move { before: climb.high, after },
    peak,
    last: min(back, @period.end - 1),
    has_recovered: back < @period.end,
  }
}

// Adds the declines that are over before the climb's last high.
inline fn Found.add_within(edit self, scope: Scope, climb: Climb) {
  proved require @is_sound(scope), scope.climbs_in(climb)
  claim @is_sound(scope)
    and @improves_on(old self)
    and @covers_within(scope, climb, scope.top_of(climb))

  fund = scope.fund
  may_be_long = @may_take_span(scope, climb.block, climb.block)
  if not may_be_long and not @may_take_fall(fund.fall(climb.block)) {
    proof a_block_can_be_skipped(scope, self, climb, fund.fall(climb.block))
    return
  }

  var row = fund.first_up_to(climb.block, climb.earlier_high, scope.period.start)
  values = fund.values[..fund.last_up_to(climb.block, climb.high, scope.period.end) + 1]
  prove values.size == scope.top_of(climb) + 1 and row < values.size and scope.peak_at(row) == row
  var high = 0.0
  while row < values.size {
    invariant @is_sound(scope) and @improves_on(old self) and @covers_within(scope, climb, row)
    invariant row >= scope.period.start and scope.peak_at(row) >= climb.block * block_size
    invariant identical(higher(scope.at(row), high), scope.at(scope.peak_at(row)))

    // Rounding keeps the order of two products, or makes them equal, so this misses nothing.
    floor = if may_be_long { loss.no_move } else { @floor }
    value = values[row]
    high = higher(value, high)
    if (value < high) & (value * floor.before <= high * floor.after) {
      dip = scope.dip_within(climb, high, row)
      @add(scope, dip)
      proof a_dip_covers_its_rows(scope, self, dip)
      row = dip.last
    } else {
      proof a_row_can_be_skipped(scope, self, climb, row, may_be_long)
      row += 1
    }
  }
}

// The decline from `high` that has this row, which is before the climb's last high.
inline fn Scope.dip_within(self, climb: Climb, high: F64, row: Size) -> Dip {
  proved require @climbs_in(climb), @is_within(climb, row)
  proved require identical(high, @at(@peak_at(row))), @at(row) < high
  claim @has(result) and result.has_recovered and result.peak == @peak_at(row) and row < result.last

  peak = @fund.last_up_to(climb.block, high, row)
  back = @fund.first_up_to(climb.block, high, row)
  move = Move { before: high, after: @fund.low_in(climb.block, peak, back) }
  Dip { move, peak, last: back, has_recovered: true }
}

inline fn Found.into_episodes(take self, scope: Scope, slump: Slump?) -> Episodes {
  proved require if floats.are_exact() { episodes.is_slump(slump, scope.ride()) }
  proved require @is_sound(scope),
    every row in scope.period.start..scope.period.end { @covers(scope, row) }
  claim if floats.are_exact() { (old self).wanted.is_met_by(result, scope.ride()) }

  spec all = self
  var deepest = List<Episode>()
  deepest.reserve_exact(@deepest.size)
  loop {
    invariant scope.is_heap_of(@deepest.items()) and identical(@longest, all.longest)
    invariant deepest.size + @deepest.size == all.deepest.size
    invariant if floats.are_exact() {
      every episode in deepest { episode.is_in(scope.ride()) }
    }

    invariant if floats.are_exact() and @deepest.size > 0 {
      least_rank(@deepest.items(), all.bar()) == all.best_rank()
    }

    invariant if floats.are_exact() and @deepest.size == 0 and deepest.last() is some(worst) {
      worst.is_worst_in(scope.ride())
    }

    spec before = @deepest.items()
    proof ranks_order_dips(scope, before)
    dip = @deepest.pop((a, b) => a.is_milder(b)) else break
    proof order_is_ignored(@deepest.items() + [dip], before, all.bar())
    episode = scope.episode(dip)
    proof if floats.are_exact() and @deepest.size == 0 {
      the_best_is_the_worst(scope, all, dip, scope.ride().row_of(episode.trough))
    }

    deepest.push(episode)
  }

  deepest.reverse()
  proof if floats.are_exact() { nothing_is_missed(scope, all) }
  Episodes { deepest, longest: @longest.map(dip => scope.episode(dip)), slump }
}

inline fn Scope.episode(self, dip: Dip) -> Episode {
  proved require @has(dip)
  claim @ride().row_of(result.peak) == dip.peak and @is_trough(dip, @ride().row_of(result.trough))
  claim result.least_days_to_recover() == (@length_of(dip) + 1) / 2
  claim if floats.are_exact() { result.is_in(@ride()) }

  trough = @fund.trough(dip.peak, dip.move.after)

  // Rule 2, so an Episode's own check can't fail.
  prove @is_trough(dip, trough) and @days[dip.peak] < @days[trough]
  proof if floats.are_exact() { a_dip_is_a_decline(self, dip, trough) }
  Episode {
    loss: :floats(dip.move),
    peak: i32(@days[dip.peak]),
    trough: i32(@days[trough]),
    last: i32(@days[dip.last]),
    has_recovered: dip.has_recovered,
  }
}
