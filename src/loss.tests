import ./history { Close }

fn both_forms(a: Close, b: Close) -> (Loss, Loss) {
  loss = Loss.floats(Move { before: F64(max(a, b)), after: F64(min(a, b)) })
  (loss, Loss.integers(Frozen.of(loss.in_integers())))
}

test "floats give the answers that big integers do" (a: Close, b: Close, c: Close, d: Close) {
  (ours, our_integers) = both_forms(a, b)
  (theirs, their_integers) = both_forms(c, d)
  expect ours.percent() == our_integers.percent()
  expect ours.is_smaller(theirs) == our_integers.is_smaller(their_integers)
  expect ours.is_smaller(their_integers) == our_integers.is_smaller(theirs)
}

test "a loss exceeds a limit just if it took more" (a: Close, b: Close, units: u32) {
  limit = Int(units) % 1_100_000
  took_more = i128(a - b).abs() * 1_000_000 > i128(max(a, b)) * limit
  (loss, in_integers) = both_forms(a, b)
  expect loss.exceeds(Percent.units(limit)) == took_more
  expect in_integers.exceeds(Percent.units(limit)) == took_more
  expect not loss.exceeds(Percent.units(Int.max_value()))
}
