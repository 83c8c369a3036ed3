test "a line break is quoted just if an odd number of quotes come before it" {
  quotes = [0, 5, 63, 64, 100, 127, 128, 149].filter(_ => each(true, false))
  var text = List.filled(150, u8('a'))
  for at in quotes { text[at] = '"' }
  expect not has_quoted_break(text)
  for at in 0..text.size {
    if quotes.has(at) { continue }
    text[at] = if at % 2 == 0 { '\n' } else { '\r' }
    expect has_quoted_break(text) == (quotes.count(quote => quote < at) % 2 == 1)
    text[at] = 'a'
  }
}
