// How floats, the whole numbers that they stand for and the parts that moves keep are related.
part of floats

pub proof fn converts_exactly(n: Int) {
  require 0 <= n <= limit
  claim whole(F64(n)) == n and is_whole(F64(n))
  claim n == 0 or is_value(F64(n))
}

pub proof fn compares_as_whole(a: F64, b: F64) {
  require are_exact(), is_whole(a), is_whole(b)
  claim (a < b) == (whole(a) < whole(b)) and (a <= b) == (whole(a) <= whole(b))
  claim (a > 0.0) == (whole(a) > 0) and (b > 0.0) == (whole(b) > 0)
}

proof fn products_compare(a: F64, b: F64, c: F64, d: F64) {
  require are_exact(), is_whole(a), is_whole(b), is_whole(c), is_whole(d)
  claim is_smaller_product(a, b, c, d) == (whole(a) * whole(b) < whole(c) * whole(d))
  claim if whole(a) * whole(b) <= whole(c) * whole(d) { a * b <= c * d }

  prove round_as_assumed(whole(a), whole(b), whole(c), whole(d))
}

pub proof fn multiplies_exactly(a: Int, b: Int) {
  require 1 <= a <= limit, 1 <= b <= limit, a * b <= limit
  claim is_value(F64(a) * F64(b))
  claim if are_exact() { whole(F64(a) * F64(b)) == a * b }

  if are_exact() { prove round_as_assumed(a, b, a, b) }
}

proof fn quotients_keep_order(a: Int, b: Int, c: Int, d: Int) {
  require a >= 0, c >= 0, b > 0, d > 0, a * d <= c * b
  claim a / b <= c / d

  prove a / b * b * d <= a * d
}

proof fn fine_quotients_differ(a: Int, b: Int, c: Int, d: Int) {
  require a >= 0, c >= 0, 0 < b <= limit, 0 < d <= limit
  claim (a * all_kept() / b < c * all_kept() / d) == (a * d < c * b)

  if a * d < c * b {
    // Two fractions that differ do so by at least 1 / (b * d), which is one unit or more.
    product_grows(b, d, limit, limit)
    quotients_keep_order(a * all_kept() + b, b, c * all_kept(), d)
  } else {
    quotients_keep_order(c * all_kept(), d, a * all_kept(), b)
  }
}

pub proof fn kept_is_in_order(high: F64, low: F64, other_high: F64, other_low: F64) {
  require are_exact(), is_value(high), is_value(other_high)
  claim (kept(high, low) < kept(other_high, other_low))
    == (whole(low) * whole(other_high) < whole(other_low) * whole(high))

  fine_quotients_differ(whole(low), whole(high), whole(other_low), whole(other_high))
}

// What the code's two ways of comparing moves, the exact and the rounded, say of the parts kept.
pub proof fn moves_compare(high: F64, low: F64, other_high: F64, other_low: F64) {
  require are_exact(), is_value(high), is_whole(low), is_value(other_high), is_whole(other_low)
  claim is_smaller_product(low, other_high, other_low, high)
    == (kept(high, low) < kept(other_high, other_low))
  claim if kept(high, low) <= kept(other_high, other_low) { low * other_high <= high * other_low }

  kept_is_in_order(high, low, other_high, other_low)
  kept_is_in_order(other_high, other_low, high, low)
  products_compare(low, other_high, other_low, high)
}

pub proof fn only_falls_lose(before: F64, after: F64) {
  require are_exact(), is_value(before), is_whole(after)
  claim (kept(before, after) < all_kept()) == (after < before)
  claim (kept(before, after) <= all_kept()) == (after <= before)
}

pub proof fn wider_falls_keep_less(high: F64, low: F64, before: F64, after: F64) {
  require are_exact(), is_value(high), is_value(low), is_value(before), is_value(after)
  require before <= high, low <= after
  claim kept(high, low) <= kept(before, after)
  claim if before < high or low < after { kept(high, low) < kept(before, after) }

  compares_as_whole(before, high)
  compares_as_whole(low, after)
  kept_is_in_order(high, low, before, after)
}

pub proof fn integer_products_compare(a: Whole, b: Whole, c: Whole, d: Whole) {
  require are_exact()
  claim is_smaller_product(F64(a), F64(b), F64(c), F64(d)) == (a * b < c * d)
}
