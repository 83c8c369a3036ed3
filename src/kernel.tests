import ./plain

test "each lane matches a scan of its block" (shape: plain.Shape, seed: u32) {
  fund = History(plain.Sample { shape, has_splits: false, seed }.quotes(300))
  starts: [Size; lane_count] = [0, 64, 128, 192, 236, 7, 100, 100]
  for lane, found in summarize(fund, starts) {
    expect found == summary.scan(fund, Stretch { start: starts[lane], end: starts[lane] + 64 })
  }
}
