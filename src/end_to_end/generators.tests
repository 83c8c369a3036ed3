// Makes up files and options for the tests that generate their inputs.
import random
import time { Date }
import ../comparison { Measure }
import ../history { Split }
import ../plain
import ../plain_report { Choices, File }

// A file with a few holes, its own first and last dates, and sometimes splits that outgrow a float.
pub fn any_file(name: Str, size: Size, edit rng: random.Rng, has_dividends: Bool = false) -> File {
  shape = plain.Shape.all[rng.below(3)]
  sample = plain.Sample {
    shape,
    has_splits: rng.chance(0.4),
    has_dividends,
    seed: u32.wrap(rng.next()),
  }

  unit = if shape is :near_limit { 1 } else { 10.pow(rng.below(11)) + rng.below(2) }
  has_holes = rng.chance(0.5)
  start = if has_holes { rng.below(4) } else { 0 }
  var quotes = sample.quotes(size).filter(_ => not has_holes or rng.chance(0.97))
  for edit quote in quotes {
    quote.day = 3 * (start + quote.day) + Int(has_holes and rng.chance(0.02))
    quote.close *= unit
    quote.dividend *= unit
    if has_holes and rng.below(2 * size) == 0 {
      quote.split = Split { received: 4_000_000_007, given: 3_999_999_979 }
    }
  }

  File { name, quotes }
}

fn any_limit(end: Int, edit rng: random.Rng) -> Int? {
  if rng.chance(0.7) { rng.below(end) } else { none }
}

pub fn any_choices(size: Size, edit rng: random.Rng) -> Choices {
  var periods: List<(Int?, Int?)> = [(-1, 9999), (none, none)]
  for _ in 0..rng.below(4) {
    first = rng.below(2 * size)
    last = first + 5 + rng.below(3 * size)
    periods.push(match rng.below(6) {
      0 => (none, last)
      1 => (first, none)
      else => (first, last)
    })
  }

  Choices {
    periods,
    rank_by: Measure.all[rng.below(3)].name,
    decline_count: 1 + rng.below(if rng.chance(0.8) { 4 } else { 200 }),
    max_volatility: any_limit(900, edit rng),
    max_beta: any_limit(2, edit rng),
    max_decline: any_limit(110, edit rng),
    max_recovery: any_limit(size, edit rng),
  }
}

pub fn period_end(day: Int?) -> Text {
  day.map(number => Date.from_day_number(number).text()) else ""
}

pub fn arguments(choices: Choices) -> Text {
  var words = "--rank-by {choices.rank_by} -n {choices.decline_count}"
  for (first, last) in choices.periods { words.add(" -p {period_end(first)}..{period_end(last)}") }

  if choices.is_total_return { words.add(" --total-return") }
  if choices.max_volatility is some(limit) { words.add(" --max-volatility {limit}") }
  if choices.max_beta is some(limit) { words.add(" --max-beta {limit}") }
  if choices.max_decline is some(limit) { words.add(" --max-decline {limit}") }
  if choices.max_recovery is some(limit) { words.add(" --max-recovery {limit}") }
  words
}
