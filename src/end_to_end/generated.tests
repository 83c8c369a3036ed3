// Compares whole reports with the plain version's, for generated files and for the samples.
import decimal
import random
import time { Date }
import server/scenarios { CommandResult, run_command, write_file }
import ../history { Quote }
import ../plain
import ../plain_report { Choices, File }
import ../price_file
import ./generators { any_choices, any_file, arguments }
import ./machine { on_empty_disk }

const fund_names = ["market", "a", "fonds-é", "基金", "bell\u{7}", "\u{200e}marked"]

fn expect_plain_report(files: [File], texts: [Text], choices: Choices) {
  on_empty_disk(() => {
    for at, file in files { write_file("{file.name}.csv", texts[at]) }
    names = files.map(file => "{file.name}.csv").join(" ")
    outcome = run_command("{arguments(choices)} -b {names}")
    match plain_report.text(files, choices) {
      some(stdout) => {
        is_within = not stdout.contains("BROKE") and not stdout.contains("UNCHECKED")
        expect outcome == CommandResult { stdout, exit_code: if is_within { 0 } else { 1 } }
      }
      none => expect outcome.exit_code == 2 and outcome.stderr.contains("fewer than two dates")
    }
  })
}

test "generated files get the plain version's report" (seed: u32) with scenarios {
  set_time_limit(120s)
  var rng = random.new(seed)
  size = 8 + rng.below(if rng.chance(0.5) { 40 } else { 700 })
  files = fund_names[..2 + rng.below(5)].map(name => any_file(name, size, edit rng))
  texts = files.map(file => plain.csv_text(file.quotes, edit rng))
  expect_plain_report(files, texts, any_choices(size, edit rng))
}

test "files of all three kinds get the plain version's report, with the option or without" (
  seed: u32,
) with scenarios {
  set_time_limit(120s)
  var rng = random.new(seed), files = List<File>(), texts = List<Text>()
  size = 8 + rng.below(if rng.chance(0.7) { 40 } else { 300 })
  is_total_return = rng.chance(0.8)
  for name in fund_names[..2 + rng.below(5)] {
    has_column = rng.chance(0.6)
    var file = any_file(name, size, edit rng, has_dividends: has_column and rng.chance(0.9))
    var text = plain.csv_text(file.quotes, edit rng, has_dividends: has_column)
    file.gives_dividends = has_column
    if is_total_return and rng.chance(0.2) {
      text = text.replace("close", "Adj Close")
      file.quotes = file.quotes.map(quote => Quote { day: quote.day, close: quote.close })
      file.gives_dividends = true
    }

    files.push(file)
    texts.push(text)
  }

  expect_plain_report(files, texts, Choices { ..any_choices(size, edit rng), is_total_return })
}

// Writes each close with more digits, up to half a unit below it or just under that above it.
fn with_long_closes(quotes: [Quote], edit rng: random.Rng) -> Text {
  rows = quotes.map(quote => {
    extra = if rng.chance(0.2) { 999_999 * rng.below(2) } else { rng.below(1_000_000) }
    close = decimal.text(i128(quote.close) * 1_000_000 - 500_000 + extra, 14)
    "{Date.from_day_number(quote.day)},{close}\n"
  })

  "date,close\n" + rows.join("")
}

test "files with long closes get the report for their rounded closes" (seed: u32) with scenarios {
  set_time_limit(120s)
  var rng = random.new(seed)
  size = 8 + rng.below(100)
  files = fund_names[..3].map(name => any_file(name, size, edit rng))
  texts = files.map(file => if file.quotes.all(quote => quote.split == history.no_split) {
    with_long_closes(file.quotes, edit rng)
  } else {
    plain.csv_text(file.quotes, edit rng)
  })

  expect_plain_report(files, texts, any_choices(size, edit rng))
}

// Writes a file with rows that have no price, and leaves it with just the quotes that it stands
// for. Some rows lose their close, and some have their split or dividend declared a day early.
fn with_gaps(edit file: File, edit rng: random.Rng) -> Text {
  var rows = List<Quote>(), unpriced = List<Int>()
  for quote in file.quotes {
    var row = quote
    declares = quote.split != history.no_split or quote.dividend > 0
    if rng.chance(if declares { 0.7 } else { 0.1 }) {
      early = rng.below(quote.dividend + 1)
      rows.push(Quote { ..quote, day: quote.day - 1, dividend: early })
      unpriced.push(quote.day - 1)
      row = Quote { ..quote, split: history.no_split, dividend: quote.dividend - early }
    }

    rows.push(row)
    if not declares and rng.chance(0.1) { unpriced.push(quote.day) }
  }

  file.quotes.retain(quote => not unpriced.has(quote.day))
  plain.csv_text(rows, edit rng, has_dividends: file.gives_dividends, unpriced)
}

test "files with rows that have no price get the report for those that have one" (seed: u32)
    with scenarios {
  set_time_limit(120s)
  var rng = random.new(seed), files = List<File>(), texts = List<Text>()
  size = 20 + rng.below(100)
  for name in fund_names[..3] {
    has_dividends = rng.chance(0.5)
    var file = File {
      ..any_file(name, size, edit rng, has_dividends),
      gives_dividends: has_dividends,
    }

    texts.push(with_gaps(edit file, edit rng))
    files.push(file)
  }

  expect_plain_report(files, texts, Choices {
    ..any_choices(size, edit rng),
    is_total_return: rng.chance(0.5),
  })
}

const sample_files = embed "../../samples/"

test "the samples get the plain version's report" with scenarios {
  texts = sample_files.map(file => file.1.utf8_lossy())
  files = List.filled_by(texts.size, at => File {
    name: sample_files[at].0.trim_suffix(".csv"),
    quotes: price_file.read_file(texts[at], :price).quotes,
  })

  expect_plain_report(files, texts, Choices {
    periods: [(0, 30_000), (18_262, 18_627)],
    rank_by: each("decline", "volatility", "beta"),
    decline_count: 3,
    max_volatility: 10,
    max_beta: 1,
    max_decline: 15,
    max_recovery: 400,
  })
}
