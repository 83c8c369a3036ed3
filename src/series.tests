import ./history { History }
import ./plain
import ./summary { Stretch }

// Up to three groups of blocks.
type Length = Int where 1 <= it <= 2200

test "every block is summarized as a scan would" (shape: plain.Shape, seed: u32, size: Length) {
  fund = History(plain.Sample { shape, has_splits: false, seed }.quotes(size))
  values = fund.closes.map(close => F64(close))
  (found, returns) = with_returns(values)
  expect returns == moments.returns_of(fund)
  outlined = outline(values)
  for block in 0..size.ceil_div(block_size) {
    rows = Stretch { start: block * block_size, end: min((block + 1) * block_size, size) }
    expected = summary.scan(fund, rows)
    expect found.highs[block] == values[expected.high] and found.lows[block] == values[expected.low]
    expect outlined.fall(block)
      == Move { before: values[expected.high], after: values[expected.low] }
    expect found.fall(block)
      == (expected.fall.map(fall => Move { before: values[fall.peak], after: values[fall.trough] })
        else loss.no_move)
  }

  expect outlined.into_values() == values
}
