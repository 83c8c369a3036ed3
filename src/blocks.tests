import random
import ./history { Split }
import ./plain

// Up to three groups of blocks.
type Length = Int where 1 <= it <= 1100

test "any period's worst decline and recovery match the plain scan" (
  sample: plain.Sample,
  size: Length,
) {
  quotes = sample.quotes(size)
  worth = plain.values(quotes)
  blocks = Blocks(History(quotes))
  var rng = random.new(sample.seed)
  for round in 0..3 {
    start = if round == 0 { 0 } else { rng.below(size) }
    end = if round == 0 { size } else { start + 1 + rng.below(size - start) }
    found = blocks.summarize(Stretch { start, end })
    expect found.fall.map(fall => (fall.peak, fall.trough))
      == plain.worst_decline(worth, start, end)
    expect blocks.recovery(found.high, size) == plain.recovery(worth, found.high, size)
    expect blocks.recovery(start, end) == plain.recovery(worth, start, end)
  }
}

test "every block is summarized as a scan would" (sample: plain.Sample, size: Length) {
  blocks = Blocks(History(sample.quotes(size)))
  expect blocks.summaries.size == size / 64
  for at, block in blocks.summaries {
    expect block == summary.scan(blocks.fund, Stretch { start: at * 64, end: at * 64 + 64 })
  }
}

test "a split is no fall, wherever it is in a block" {
  for split_row in 1..140 {
    var quotes =
      plain.quotes_of(List.filled_by(140, row => if row < split_row { 9999 } else { 3333 }))
    quotes[split_row].split = Split { received: 3, given: 1 }
    expect Blocks(History(quotes)).summarize(Stretch { start: 0, end: 140 }).fall is none
  }
}

test "a recovery is found wherever it is in a block" {
  for back in 1..200 {
    quotes =
      plain.quotes_of(List.filled_by(200, row => if row == 0 or row == back { 10 } else { 9 }))
    blocks = Blocks(History(quotes))
    expect blocks.recovery(0, 200) == back
    expect blocks.recovery(0, back) is none
  }
}
