fn shown(limit: F64, figure: F64, unit: Str) -> Text {
  var out = List<u8>()
  add_breach(edit out, "", limit, figure, unit)
  out.utf8_lossy()
}

test "a breach never shows a figure that looks within its limit" {
  expect shown(20.0, 20.004, "%") == "just over"
  expect shown(20.0, 20.006, "%") == "20.01%"
  expect shown(1.2, -1.5, "") == "-1.50"
}
