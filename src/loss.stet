// The exact part of a holding's value that a decline took. Losses of different funds compare.
import big
import ./floats
import ./history { History }
import ./summary { Fall }

pub type Percent = Decimal(4) where it >= 0

const everything: Percent = 100

// Two values, each a whole number that its float holds exactly.
pub data Move { before: F64, after: F64 }

pub spec fn Move.is_whole(self) -> Bool { floats.is_value(@before) and floats.is_whole(@after) }
pub spec fn Move.kept(self) -> Int { floats.kept(@before, @after) }

// Whether this keeps a smaller part of its value than the other does. The answer is exact.
pub inline fn Move.is_deeper(self, other: Move) -> Bool {
  spec is_exact = floats.are_exact() and @is_whole() and other.is_whole()
  claim if is_exact { result == (@kept() < other.kept()) }

  proof if is_exact {
    floats.moves_compare(@before, @after, other.before, other.after)
  }

  floats.is_smaller_product(@after, other.before, other.after, @before)
}

pub const no_move = Move { before: 1.0, after: 1.0 }

pub const million = 1_000_000

// What's left of a million, after a loss of just this much.
pub spec fn left_at(limit: Percent) -> Int { max(million - limit.units, 0) }

// A loss is beyond `limit` just if it's deeper than this.
pub fn move_at(limit: Percent) -> Move {
  claim result.is_whole() and result.after <= result.before
  claim floats.whole(result.before) == million and floats.whole(result.after) == left_at(limit)

  whole = everything.units
  Move {
    before: F64(whole),
    after: if limit < everything { F64(whole - limit.units) } else { 0.0 },
  }
}

pub data BigMove { before: big.Integer, after: big.Integer }

pub type Loss = floats(Move) | integers(Frozen<BigMove>)

pub spec fn Loss.before(self) -> Int {
  match self {
    :floats(move) => floats.whole(move.before)
    :integers(move) => move.before.value()
  }
}

pub spec fn Loss.after(self) -> Int {
  match self {
    :floats(move) => floats.whole(move.after)
    :integers(move) => move.after.value()
  }
}

pub spec fn Loss.is_exact(self) -> Bool {
  floats.are_exact()
    and @before() > 0
    and if self is :floats(move) { move.is_whole() } else { true }
}

// Whether it took the same part as a move between these two values did.
pub spec fn Loss.is_between(self, before: Int, after: Int) -> Bool {
  @is_exact() and @after() * before == after * @before()
}

pub spec fn Loss.takes_less(self, other: Loss) -> Bool {
  @after() * other.before() > other.after() * @before()
}

pub fn Loss.new(fund: History, fall: Fall) -> Loss {
  claim if floats.are_exact() {
    result.is_between(fund.worth(fall.peak), fund.worth(fall.trough))
  }

  if fund.is_same_era(fall.peak, fall.trough) {
    proof floats.converts_exactly(fund.closes[fall.peak])
    proof floats.converts_exactly(fund.closes[fall.trough])
    return :floats(Move {
      before: F64(fund.closes[fall.peak]),
      after: F64(fund.closes[fall.trough]),
    })
  }

  change = fund.change(fall.peak, fall.trough)
  :integers(Frozen.of(BigMove { before: change.before, after: change.after }))
}

fn Loss.in_integers(self) -> BigMove {
  match self {
    :floats(move) => BigMove { before: integer(move.before), after: integer(move.after) }
    :integers(move) => BigMove { before: move.before, after: move.after }
  }
}

fn integer(value: F64) -> big.Integer { big.Integer.from_int(floats.integer(value)) }

pub fn Loss.is_smaller(self, other: Loss) -> Bool {
  spec is_exact = @is_exact() and other.is_exact()
  claim if is_exact { result == @takes_less(other) }

  if self is :floats(move) and other is :floats(other_move) {
    proof if is_exact {
      floats.kept_is_in_order(other_move.before, other_move.after, move.before, move.after)
    }

    return other_move.is_deeper(move)
  }

  (ours, theirs) = (@in_integers(), other.in_integers())
  ours.after.mul(theirs.before).compare(theirs.after.mul(ours.before)) > 0
}

pub fn Loss.exceeds(self, limit: Percent) -> Bool {
  claim if @is_exact() { result == (@after() * million < left_at(limit) * @before()) }

  Loss.floats(move_at(limit)).is_smaller(self)
}

// This is rounded, just once, so it's only for printing.
pub fn Loss.percent(self) -> F64 {
  if self is :floats(move) {
    lost = (move.before - move.after) * 100.0
    if lost < F64(floats.limit) { return lost / move.before }
  }

  move = @in_integers()
  move.before.sub(move.after).mul_int(100).divide_to_float(move.before)
    else panic("a loss is under 100%")
}
