type Count = Int where it >= 1

fn is_same(a: Ratio, b: Ratio) -> Bool { not a.is_below(b) and not b.is_below(a) }

test "a change across eras is the product of those between, and its bounds hold it" (
  steps: List<(Count, Count)>,
) {
  shares = Shares(steps.map(step => Ratio(step.0, step.1)))
  var so_far = Ratio(1, 1)
  for at, change in shares.changes {
    so_far = so_far.times(change)
    expect is_same(shares.change(0, at + 1), so_far)
    expect is_same(shares.change(at + 1, 0).times(so_far), Ratio(1, 1))

    count = shares.worth_at(at + 1, 1)
    expect not so_far.is_below(Ratio { before: shares.first, after: count.low })
    expect so_far.is_below(Ratio { before: shares.first, after: count.high })
  }
}

test "the bounds tell close prices apart, however far the shares have shrunk or grown" {
  change = each(Ratio(7, 3), Ratio(3, 7))
  shares = Shares(List.filled(1000, change))
  (lower, higher) = (shares.worth_at(1000, 1 << 53), shares.worth_at(1000, (1 << 53) + 1))
  expect lower.is_below(higher) == true
  expect higher.is_below(lower) == false
  expect lower.is_below(lower) is none
}
