test "a breach never shows a figure that looks within its limit" {
  expect breach(20.0, 20.004, "%") == "20%: just over"
  expect breach(20.0, 20.006, "%") == "20%: 20.01%"
  expect breach(1.2, -1.5, "") == "1.2: -1.50"
}

test "zero has no sign" { expect two_places(-0.001) == "0.00" }
