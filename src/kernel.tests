import ./history { History }
import ./plain

test "each lane matches a scan of its block" (shape: plain.Shape, seed: u32) {
  fund = History(plain.Sample { shape, has_splits: false, seed }.quotes(300))
  starts: [Size; lane_count] = [0, 64, 128, 192, 236, 7, 100, 100]
  for lane, found in summarize(fund.closes, starts) {
    expect found == summary.scan(fund, Stretch { start: starts[lane], end: starts[lane] + 64 })
  }
}

fn expect_exact(a: Close, b: Close, c: Close, d: Close) {
  expect is_smaller_product(F64(a), F64(b), F64(c), F64(d)) == (i128(a) * b < i128(c) * d)
  expect is_smaller_product(F64(c), F64(d), F64(a), F64(b)) == (i128(c) * d < i128(a) * b)
}

test "products compare exactly" (a: Close, b: Close, c: Close, d: Close) {
  expect_exact(a, b, c, d)
  expect_exact(a, b, b, a)
}

test "products that differ by 1 in 106 bits compare exactly" (gap: u32) {
  middle = 8_999_999_999_999_999 - Int(gap)
  expect_exact(middle - 1, middle + 1, middle, middle)
}
