// Whole numbers that are held in floats, and all that the proofs assume about rounding them.
part lemmas/fractions

// A float holds every whole number up to this.
pub const limit = 9_007_199_254_740_992

pub type Whole = Int where 0 <= it <= limit

// Whether a * b < c * d, exactly, for whole numbers up to 2^53.
//
// Both sides have the rounded c * d taken off, in a fused step that only rounds its result. On the
// right that leaves the rounding error, a whole number of at most 2^52, which is exact. On the
// left, what's left is either exact too, or so large that its rounding can't change the answer.
pub inline fn is_smaller_product(a: F64, b: F64, c: F64, d: F64) -> Bool {
  rounded = c * d
  a.mul_add(b, -rounded) < c.mul_add(d, -rounded)
}

// A product that a float can hold isn't rounded, rounding never reverses the order of two products,
// and `is_smaller_product` is right.
fn round_as_assumed(a: Whole, b: Whole, c: Whole, d: Whole) -> Bool {
  (left, right) = (i128(a) * b, i128(c) * d)
  (left > limit or F64(a) * F64(b) == F64(Int(left)))
    and (left > right or F64(a) * F64(b) <= F64(c) * F64(d))
    and is_smaller_product(F64(a), F64(b), F64(c), F64(d)) == (left < right)
}

// This follows from IEEE 754, but the prover only knows how far a rounding can be off. So it's
// tested, and is the condition of each claim that needs it.
pub spec fn are_exact() -> Bool {
  opaque
  every a: Whole {
    every b: Whole {
      every c: Whole {
        every d: Whole { round_as_assumed(a, b, c, d) }
      }
    }
  }
}

// The number that a float stands for.
pub spec fn whole(x: F64) -> Int {
  opaque

  claim 0 <= result <= limit

  if x >= F64(limit) { limit } else { (x.to_int() else 0).clamp(0, limit) }
}

pub spec fn is_whole(x: F64) -> Bool {
  opaque
  if are_exact() { identical(x, F64(whole(x))) } else { true }
}

// Whether a holding can be worth this.
pub spec fn is_value(x: F64) -> Bool { 0.0 < x < F64.infinity() and is_whole(x) }

pub spec fn are_values(values: [F64]) -> Bool {
  every value in values { is_value(value) }
}

pub spec fn wholes(values: [F64]) -> [Int] { values.map(value => whole(value)) }

pub fn integer(x: F64) -> Whole {
  claim result == whole(x)

  if x == F64(limit) { return limit }
  if x < F64(limit) and x.to_int() is some(number) { number } else { panic("it's a whole number") }
}

// The part of its value that a move keeps, in units of 2^-106. That's fine enough to tell any two
// moves apart (`kept_is_in_order`), so proofs can compare numbers and needn't multiply.
pub spec fn kept(before: F64, after: F64) -> Int {
  opaque
  whole(after) * all_kept() / max(whole(before), 1)
}

pub spec fn all_kept() -> Int { 1 << 106 }
