// The exact part of a holding's value that a decline took. Losses of different funds compare.
import big
import ./floats
import ./history { History }
import ./summary { Fall }

pub type Percent = Decimal(4) where it >= 0

const everything: Percent = 100

// Two values, each a whole number that its float holds exactly.
pub data Move { before: F64, after: F64 }

pub spec fn Move.is_whole(self) -> Bool { floats.is_value(@before) and floats.is_whole(@after) }
pub spec fn Move.kept(self) -> Int { floats.kept(@before, @after) }

// Whether this keeps a smaller part of its value than the other does. The answer is exact.
pub inline fn Move.is_deeper(self, other: Move) -> Bool {
  spec is_exact = floats.are_exact() and @is_whole() and other.is_whole()
  claim if is_exact { result == (@kept() < other.kept()) }

  proof if is_exact {
    floats.moves_compare(@before, @after, other.before, other.after)
  }

  floats.is_smaller_product(@after, other.before, other.after, @before)
}

pub const no_move = Move { before: 1.0, after: 1.0 }

// A loss is beyond `limit` just if it's deeper than this.
pub fn move_at(limit: Percent) -> Move {
  whole = everything.units
  Move {
    before: F64(whole),
    after: if limit < everything { F64(whole - limit.units) } else { 0.0 },
  }
}

pub data BigMove { before: big.Integer, after: big.Integer }

pub type Loss = floats(Move) | integers(Frozen<BigMove>)

pub fn Loss.new(fund: History, fall: Fall) -> Loss {
  if fund.is_same_era(fall.peak, fall.trough) {
    return :floats(Move {
      before: F64(fund.closes[fall.peak]),
      after: F64(fund.closes[fall.trough]),
    })
  }

  :integers(Frozen.of(BigMove { before: fund.value(fall.peak), after: fund.value(fall.trough) }))
}

fn Loss.in_integers(self) -> BigMove {
  match self {
    :floats(move) => BigMove { before: integer(move.before), after: integer(move.after) }
    :integers(move) => BigMove { before: move.before, after: move.after }
  }
}

fn integer(value: F64) -> big.Integer {
  big.Integer.from_int(value.to_int() else panic("a move is between whole numbers"))
}

pub fn Loss.is_smaller(self, other: Loss) -> Bool {
  if self is :floats(move) and other is :floats(other_move) { return other_move.is_deeper(move) }
  (ours, theirs) = (@in_integers(), other.in_integers())
  ours.after.mul(theirs.before).compare(theirs.after.mul(ours.before)) > 0
}

pub fn Loss.exceeds(self, limit: Percent) -> Bool { Loss.floats(move_at(limit)).is_smaller(self) }

// This is rounded, just once, so it's only for printing.
pub fn Loss.percent(self) -> F64 {
  if self is :floats(move) {
    lost = (move.before - move.after) * 100.0
    if lost < F64(floats.limit) { return lost / move.before }
  }

  move = @in_integers()
  move.before.sub(move.after).mul_int(100).divide_to_float(move.before)
    else panic("a loss is under 100%")
}
