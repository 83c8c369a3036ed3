import random

fn expect_exact(a: Whole, b: Whole, c: Whole, d: Whole) {
  expect round_as_assumed(a, b, c, d) and round_as_assumed(c, d, a, b)
}

test "products compare exactly" (a: Whole, b: Whole, c: Whole, d: Whole) {
  expect_exact(a, b, c, d)
  expect_exact(a, b, b, a)
}

test "products that differ by 1 in 106 bits compare exactly" (gap: u32) {
  for top in [9_000_000_000_000_000, limit] {
    middle = top - 1 - Int(gap)
    expect_exact(middle - 1, middle + 1, middle, middle)
  }
}

test "products of any size that are nearly equal compare exactly" (seed: u32) {
  var rng = random.new(seed)
  for _ in 0..100 {
    [a, b, c] = List.filled_by(3, _ => 1 + rng.below(1 << rng.below(54))) else panic("it has three")
    nearest = i128(a) * b / c
    if nearest >= limit { continue }
    for d in max(Int(nearest) - 1, 0)..=Int(nearest) + 1 { expect_exact(a, b, c, d) }
  }
}

test "the assumption holds at the ends of its range" {
  ends = [0, 1, 2, 3, 94_906_265, 94_906_267, limit / 3, limit / 2, limit / 2 + 1, limit - 1, limit]
  for a in ends {
    for b in ends {
      for c in ends {
        for d in ends { expect round_as_assumed(a, b, c, d) }
      }
    }
  }
}
