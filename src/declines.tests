import ./plain { Dip }

fn Decline.dip(self) -> Dip {
  Dip { peak: @fall.peak, trough: @fall.trough, back: if @has_recovered { @last } else { none } }
}

test "a rally that stops short of the peak doesn't end a decline" {
  blocks = Blocks(History(plain.quotes_of([10, 6, 9, 5, 10, 12, 11])))
  expect all(blocks, Stretch { start: 0, end: 7 }).map(decline => decline.dip())
    == [Dip { peak: 0, trough: 3, back: 4 }, Dip { peak: 5, trough: 6, back: none }]
}

test "a recovery after the period's end isn't seen" {
  blocks = Blocks(History(plain.quotes_of([10, 5, 9, 10])))
  expect worst(blocks, Stretch { start: 0, end: 3 })
    == Decline { fall: Fall { peak: 0, trough: 1 }, last: 2, has_recovered: false }
}

test "the declines match a plain scan, and the worst is one of them" (
  sample: plain.Sample,
  start: u8,
  more: u8,
) {
  period = Stretch { start, end: Int(start) + more + 1 }
  quotes = sample.quotes(period.end + 10)
  blocks = Blocks(History(quotes))
  found = all(blocks, period)
  expect found.map(decline => decline.dip())
    == plain.dips(plain.values(quotes), period.start, period.end)
  expect if worst(blocks, period) is some(decline) { found.has(decline) } else { found.is_empty() }
}

test "the deepest declines are the start of a stable sort" (sample: plain.Sample, count: u8) {
  quotes = sample.quotes(60)
  worth = plain.values(quotes)
  blocks = Blocks(History(quotes))
  found = all(blocks, Stretch { start: 0, end: 60 })
  var sorted = copy found
  sorted.sort_with((a, b) => {
    kept = worth[a.fall.trough].over(worth[a.fall.peak])
    kept.is_below(worth[b.fall.trough].over(worth[b.fall.peak]))
  })

  expect deepest(blocks.fund, found, count) == sorted.first_items(count)
  expect worst(blocks, Stretch { start: 0, end: 60 }) == sorted.first()
}
