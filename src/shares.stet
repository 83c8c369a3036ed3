// How many shares a holding has in each era, from one change in their number to the next.
//
// The exact counts get longer with every change, so they're never worked out. Each era has two
// short bounds instead, which settle nearly every comparison. A tie is settled exactly, by
// multiplying just the changes between the eras that are compared.
import big

// How one amount compares with another, in any unit.
pub type Ratio { pub readonly before: big.Integer, pub readonly after: big.Integer }
  claim @before.value() > 0 and @after.value() > 0

pub spec fn Ratio.is_between(self, before: Int, after: Int) -> Bool {
  @after.value() * before == after * @before.value()
}

pub fn Ratio.new(before: Int, after: Int) -> Ratio {
  require before > 0, after > 0
  claim result.before.value() == before and result.after.value() == after

  Ratio { before: big.Integer.from_int(before), after: big.Integer.from_int(after) }
}

pub fn Ratio.times(self, other: Ratio) -> Ratio {
  claim result.before.value() == @before.value() * other.before.value()
  claim result.after.value() == @after.value() * other.after.value()

  Ratio { before: @before.mul(other.before), after: @after.mul(other.after) }
}

pub fn Ratio.is_below(self, other: Ratio) -> Bool {
  claim result == (@after.value() * other.before.value() < other.after.value() * @before.value())

  @after.mul(other.before).compare(other.after.mul(@before)) < 0
}

// An amount is from `low` to `high` units.
pub data Bounds { low: big.Integer, high: big.Integer }

pub spec fn Bounds.hold(self, amount: Int, unit: Int) -> Bool {
  unit > 0 and 0 <= @low.value() and @low.value() * unit <= amount <= @high.value() * unit
}

pub fn Bounds.times(self, other: Bounds) -> Bounds {
  claim result.low.value() == @low.value() * other.low.value()
  claim result.high.value() == @high.value() * other.high.value()

  Bounds { low: @low.mul(other.low), high: @high.mul(other.high) }
}

pub proof fn products_are_held(a: Bounds, b: Bounds, x: Int, y: Int, unit: Int) {
  require a.hold(x, unit), b.hold(y, unit)
  claim a.times(b).hold(x * y, unit * unit)

  product_grows(a.low.value() * unit, b.low.value() * unit, x, y)
  product_grows(x, y, a.high.value() * unit, b.high.value() * unit)
}

// Whether one amount is below another, or none if they're too close for their bounds to tell.
pub fn Bounds.is_below(self, other: Bounds) -> Bool? {
  claim if result == true { @high.value() < other.low.value() }
  claim if result == false { other.high.value() <= @low.value() }

  if @high.compare(other.low) < 0 { return true }
  if other.high.compare(@low) <= 0 { false } else { none }
}

// Rounds outward.
fn Bounds.after(self, change: Ratio) -> Bounds {
  spec before = change.before.value()
  spec after = change.after.value()
  claim result.low.value() * before <= @low.value() * after
  claim result.high.value() * before >= @high.value() * after
  claim if @low.value() >= 0 { result.low.value() >= 0 }

  low = @low.mul(change.after).div_rem_floor(change.before) else panic("it's above 0")
  high = @high.mul(change.after).div_rem_floor(change.before) else panic("it's above 0")
  Bounds { low: low.quotient, high: high.quotient.add_int(1) }
}

proof fn bounds_follow(was: Bounds, change: Ratio, before: Int, after: Int, unit: Int) {
  require was.hold(before, unit), change.is_between(before, after)
  claim was.after(change).hold(after, unit)

  (now, by, over) = (was.after(change), change.after.value(), change.before.value())
  product_grows(now.low.value() * over, unit, was.low.value() * by, unit)
  product_grows(was.low.value() * unit, by, before, by)
}

// The first era comes before the first change.
pub type Shares { pub readonly changes: List<Ratio>, first: big.Integer, bounds: List<Bounds> }
  claim @bounds.size == @changes.size + 1 and @first.value() > 0
  claim every era, count in @bounds {
    count.hold(held_in(@changes, @first.value(), era), befores_from(@changes, 0))
  }

spec fn befores_from(changes: [Ratio], start: Int) -> Int {
  claim result > 0
  decreases changes.size - start

  if not 0 <= start < changes.size { return 1 }
  changes[start].before.value() * befores_from(changes, start + 1)
}

spec fn afters_until(changes: [Ratio], end: Int) -> Int {
  claim result > 0

  if not 0 < end <= changes.size { return 1 }
  afters_until(changes, end - 1) * changes[end - 1].after.value()
}

// The holding starts with so many shares that no change leaves part of one.
spec fn held_in(changes: [Ratio], first: Int, era: Int) -> Int {
  opaque

  claim if first > 0 { result > 0 }

  first * afters_until(changes, era) * befores_from(changes, era)
}

proof fn each_change_counts(changes: [Ratio], first: Int, era: Int) {
  require 0 <= era < changes.size
  claim changes[era].is_between(held_in(changes, first, era), held_in(changes, first, era + 1))
}

pub spec fn Shares.held(self, era: Int) -> Int {
  claim result > 0

  held_in(@changes, @first.value(), era)
}

// What the bounds count in.
pub spec fn Shares.unit(self) -> Int {
  claim result > 0

  befores_from(@changes, 0)
}

pub fn Shares.new(take changes: List<Ratio>) -> Shares {
  claim result.changes == old changes
  claim every era, change in result.changes {
    change.is_between(result.held(era), result.held(era + 1))
  }

  first = big.Integer.from_int(1).shl(bits_needed(changes))
  var bounds: List<Bounds> = [Bounds { low: first, high: first }]
  for era, change in changes {
    invariant bounds.size == era + 1
    invariant every past, count in bounds {
      count.hold(held_in(changes, first.value(), past), befores_from(changes, 0))
    }

    proof each_change_counts(changes, first.value(), era)
    spec before = held_in(changes, first.value(), era)
    spec after = held_in(changes, first.value(), era + 1)
    proof bounds_follow(bounds[era], change, before, after, befores_from(changes, 0))
    bounds.push(bounds[era].after(change))
  }

  Shares { changes, first, bounds }
}

// Even the smallest count gets this many bits. Fewer would give the same answers, but more slowly.
const precision = 100

fn bits_needed(changes: [Ratio]) -> Size {
  var level = 0.0, lowest = 0.0
  for change in changes {
    level += (change.after.divide_to_float(change.before) else panic("it's one row's")).log2()
    lowest = min(lowest, level)
  }

  precision + ((-lowest).ceil().to_int() else panic("it's a count of bits"))
}

// Bounds what the shares of one era are worth at this price.
pub fn Shares.worth_at(self, era: Size, price: Size) -> Bounds {
  claim result.hold(price * @held(era), @unit())

  count = @bounds[era]
  Bounds { low: count.low.mul_int(price), high: count.high.mul_int(price) }
}

// Multiplies by halves, which is far quicker than one at a time if there are many changes.
pub fn Shares.change(self, from: Size, to: Size) -> Ratio {
  require from <= @changes.size, to <= @changes.size
  claim result.is_between(@held(from), @held(to))

  if to == from { return Ratio(1, 1) }
  if to < from {
    Ratio { before, after } = @change(to, from)
    return Ratio { before: after, after: before }
  }

  if to == from + 1 {
    proof each_change_counts(@changes, @first.value(), from)
    return @changes[from]
  }

  middle = from + (to - from) / 2
  @change(from, middle).times(@change(middle, to))
}
