import random
import ./blocks { Blocks }
import ./history { History }
import ./plain

type Length = Int where 1 <= it <= 1300

// Its falls are short or long, and its highs are often met exactly.
fn wandering(size: Size, edit rng: random.Rng) -> List<Int> {
  (stride, drift) = (1 + rng.below(9), rng.below(3))
  var level = 3000
  List.filled_by(size, _ => {
    level = max(level + rng.between(-stride, stride + drift), 1)
    level
  })
}

test "any period's declines are those that big integers find" (
  shape: plain.Shape?,
  seed: u32,
  size: Length,
) {
  var rng = random.new(seed)
  fund = History(match shape {
    some(chosen) => plain.Sample { shape: chosen, has_splits: false, seed }.quotes(size)
    none => plain.quotes_of(wandering(size, edit rng))
  })

  closes = fund.closes.map(close => F64(close))
  values = if rng.chance(0.5) { series.with_returns(closes).0 } else { series.outline(closes) }
  exact = Blocks(fund)
  for round in 0..6 {
    start = if round == 0 { 0 } else { rng.below(size) }
    period = Stretch {
      start,
      end: if round == 0 { size } else { start + 1 + rng.below(size - start) },
    }

    count = 1 + rng.below(if rng.chance(0.8) { 3 } else { 999 })
    floor = Move {
      before: 100.0,
      after: if rng.chance(0.5) { 100.0 } else { F64(100 - rng.below(9)) },
    }

    patience: Size? = if rng.chance(0.5) { rng.below(1 << rng.below(10)) } else { none }
    all = Episodes(exact, period, count)
    found = find(values, fund.days, period, Wanted { count, floor, patience })
    expect found.deepest
      == all.deepest.filter(decline => loss.Loss.floats(floor).is_smaller(decline.loss))
    is_late = patience is some(limit)
      and all.longest is some(longest)
      and longest.least_days_to_recover() > limit
    expect found.longest == if is_late { all.longest } else { none }
    expect found.slump == all.slump
  }
}

test "a lone dip and its recovery are found wherever they are in a block" {
  days = List.filled_by(200, day => DayNumber(day))
  peak = each(0, 62, 63, 64)
  for back in peak + 2..200 {
    values = List.filled_by(200, row => if row == back - 1 {
      8.0
    } else if peak < row < back {
      9.0
    } else {
      10.0
    })

    for end in [back, back + 1, 200] {
      found = find(
        series.with_returns(values).0,
        days,
        Stretch { start: 0, end },
        Wanted { count: 2, floor: loss.no_move, patience: 0 },
      )
      expect found.deepest is [dip]
        and found.longest == dip
        and (Int(dip.peak), Int(dip.trough), dip.has_recovered) == (peak, back - 1, back < end)
    }
  }
}
