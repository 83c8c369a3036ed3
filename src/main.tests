// These tests run the real main on a simulated machine.
import decimal
import random
import time { Date }
import server/scenarios { CommandResult, run_command, start_command, write_file }
import ./history { Quote }
import ./plain
import ./plain_report { Choices, File }
import ./end_to_end/generators { any_choices, any_file, arguments }
import ./end_to_end/machine {
  bold, calm, expect_refusal, market, on_empty_disk, refused, with_files,
}

test "a whole report" with scenarios {
  with_files([market, bold, calm], () => {
    expected = """
      2024-01-01 to 2024-01-29: 5 dates that every file covers
      Left out of calm: 1 date that another file lacks

      Ranked by worst decline, smoothest first
      Rank  Fund                Volatility  Beta  Worst decline
         1  calm                    17.51%  0.04          4.00%
         2  bold                   186.51%  2.00         20.00%
            market (benchmark)      93.25%  1.00         10.00%

      Worst declines and recovery times
      Fund    Decline  Peak        Trough      Recovered   From trough  From peak
      calm      4.00%  2024-01-01  2024-01-22  not yet         7+ days   28+ days
      bold     20.00%  2024-01-08  2024-01-15  2024-01-29      14 days    21 days
      market   10.00%  2024-01-08  2024-01-15  2024-01-29      14 days    21 days

      """
    expect run_command("-b market.csv bold.csv calm.csv") == CommandResult { stdout: expected }
  })
}

test "each period gets its own report" with scenarios {
  with_files([market, bold], () => {
    early = run_command("-b market.csv bold.csv -p ..2024-01-10").stdout
    late = run_command("-b market.csv bold.csv -p 2024-01-02..").stdout
    expect early.starts_with("2024-01-01 to 2024-01-08: 2 dates")
    expect early.contains("   1  bold                       n/a   n/a           none\n")
    expect late.starts_with("2024-01-08 to 2024-01-29: 4 dates")
    expect run_command("-b market.csv bold.csv -p ..2024-01-10 -p 2024-01-02..").stdout
      == "{early}\n\n{late}"
  })
}

test "a fund's next worst declines follow its worst" with scenarios {
  on_empty_disk(() => {
    write_file("saw.csv", "date,close\n2024-01-01,10\n2024-01-02,9\n2024-01-03,10\n2024-01-04,5\n")
    worst = "saw    50.00%  2024-01-03  2024-01-04  not yet         0+ days    1+ days\n"
    next = "       10.00%  2024-01-01  2024-01-02  2024-01-03        1 day     2 days\n"
    expect run_command("-b saw.csv saw.csv").stdout.ends_with(worst + next)
    expect not run_command("-b saw.csv saw.csv -n 1").stdout.contains("10.00%")
  })
}

test "files with the same name go by their paths" with scenarios {
  with_files([market, bold], () => {
    write_file("bold", calm.text)
    expect run_command("-b market.csv bold.csv bold").stdout.contains("2  bold.csv ")
  })
}

test "bad input gets a reason and no report" with scenarios {
  with_files([market, bold, calm], () => {
    write_file("bad.csv", "date,close,split\n2024-01-01,1,2\n")
    write_file("latin.csv", concat(["date,close,note\n2024-01-01,1,caf", [u8(0xe9)]]))
    expect run_command("-b market.csv latin.csv") == refused("latin.csv: it isn't UTF-8 text")
    expect run_command("-b market.csv gone.csv") == refused("gone.csv: no such file or folder")
    expect run_command("-b market.csv bold.csv bad.csv")
      == refused("bad.csv: line 2: the split must be empty or NEW:OLD, as in 2:1")
    expect run_command("-b calm.csv bold.csv -p .. -p ..2024-01-01") == refused(
      "the files share fewer than two dates in ..2024-01-01. bold starts on 2024-01-01, "
        + "and calm ends on 2024-01-29"
    )
    expect run_command(
      each("bold.csv", "-b market.csv", "-b market.csv bold.csv -p 2024")
    ).exit_code == 2
  })
}

test "ditto marks are refused, and don't swallow a row" with scenarios {
  text = "date,close,note\n2020-01-01,100,\"\n2020-01-02,50,\"\n2020-01-03,101,\n"
  expect_refusal(
    text,
    "line 2: a cell holds a line break. Look for a stray quote, such as a ditto mark",
    basis: each("", "--total-return "),
  )
}

test "of several bad files among many, the first is named" with scenarios {
  with_files([market, bold, calm], () => {
    write_file("bad.csv", "date,close\n2024-02-30,1\n")
    good = "bold.csv calm.csv ".repeat(each(1, 2, 20))
    expect run_command("-b market.csv {good}bad.csv gone.csv {good}gone.csv")
      == refused("bad.csv: line 2: the date must be a real one, written as 2020-12-31")
  })
}

test "a reader that goes away ends the tool with 141" with scenarios {
  with_files([market, bold], () => {
    process = start_command("-b market.csv bold.csv")
    process.close_output()
    expect process.wait_for_exit(1m) == 141
  })
}

const fund_names = ["market", "a", "fonds-é", "基金", "bell\u{7}", "\u{200e}marked"]

fn expect_plain_report(files: [File], texts: [Text], choices: Choices) {
  on_empty_disk(() => {
    for at, file in files { write_file("{file.name}.csv", texts[at]) }
    names = files.map(file => "{file.name}.csv").join(" ")
    outcome = run_command("{arguments(choices)} -b {names}")
    match plain_report.text(files, choices) {
      some(stdout) => {
        is_within = not stdout.contains("BROKE") and not stdout.contains("UNCHECKED")
        expect outcome == CommandResult { stdout, exit_code: if is_within { 0 } else { 1 } }
      }
      none => expect outcome.exit_code == 2 and outcome.stderr.contains("fewer than two dates")
    }
  })
}

test "generated files get the plain version's report" (seed: u32) with scenarios {
  set_time_limit(120s)
  var rng = random.new(seed)
  size = 8 + rng.below(if rng.chance(0.5) { 40 } else { 700 })
  files = fund_names[..2 + rng.below(5)].map(name => any_file(name, size, edit rng))
  texts = files.map(file => plain.csv_text(file.quotes, edit rng))
  expect_plain_report(files, texts, any_choices(size, edit rng))
}

test "files of all three kinds get the plain version's report, with the option or without" (
  seed: u32,
) with scenarios {
  set_time_limit(120s)
  var rng = random.new(seed), files = List<File>(), texts = List<Text>()
  size = 8 + rng.below(if rng.chance(0.7) { 40 } else { 300 })
  is_total_return = rng.chance(0.8)
  for name in fund_names[..2 + rng.below(5)] {
    has_column = rng.chance(0.6)
    var file = any_file(name, size, edit rng, has_dividends: has_column and rng.chance(0.9))
    var text = plain.csv_text(file.quotes, edit rng, has_dividends: has_column)
    file.gives_dividends = has_column
    if is_total_return and rng.chance(0.2) {
      text = text.replace("close", "Adj Close")
      file.quotes = file.quotes.map(quote => Quote { day: quote.day, close: quote.close })
      file.gives_dividends = true
    }

    files.push(file)
    texts.push(text)
  }

  expect_plain_report(files, texts, Choices { ..any_choices(size, edit rng), is_total_return })
}

// Writes each close with more digits, up to half a unit below it or just under that above it.
fn with_long_closes(quotes: [Quote], edit rng: random.Rng) -> Text {
  rows = quotes.map(quote => {
    extra = if rng.chance(0.2) { 999_999 * rng.below(2) } else { rng.below(1_000_000) }
    close = decimal.text(i128(quote.close) * 1_000_000 - 500_000 + extra, 14)
    "{Date.from_day_number(quote.day)},{close}\n"
  })

  "date,close\n" + rows.join("")
}

test "files with long closes get the report for their rounded closes" (seed: u32) with scenarios {
  set_time_limit(120s)
  var rng = random.new(seed)
  size = 8 + rng.below(100)
  files = fund_names[..3].map(name => any_file(name, size, edit rng))
  texts = files.map(file => if file.quotes.all(quote => quote.split == history.no_split) {
    with_long_closes(file.quotes, edit rng)
  } else {
    plain.csv_text(file.quotes, edit rng)
  })

  expect_plain_report(files, texts, any_choices(size, edit rng))
}

// Writes a file with rows that have no price, and leaves it with just the quotes that it stands
// for. Some rows lose their close, and some have their split or dividend declared a day early.
fn with_gaps(edit file: File, edit rng: random.Rng) -> Text {
  var rows = List<Quote>(), unpriced = List<Int>()
  for quote in file.quotes {
    var row = quote
    declares = quote.split != history.no_split or quote.dividend > 0
    if rng.chance(if declares { 0.7 } else { 0.1 }) {
      early = rng.below(quote.dividend + 1)
      rows.push(Quote { ..quote, day: quote.day - 1, dividend: early })
      unpriced.push(quote.day - 1)
      row = Quote { ..quote, split: history.no_split, dividend: quote.dividend - early }
    }

    rows.push(row)
    if not declares and rng.chance(0.1) { unpriced.push(quote.day) }
  }

  file.quotes.retain(quote => not unpriced.has(quote.day))
  plain.csv_text(rows, edit rng, has_dividends: file.gives_dividends, unpriced)
}

test "files with rows that have no price get the report for those that have one" (seed: u32)
    with scenarios {
  set_time_limit(120s)
  var rng = random.new(seed), files = List<File>(), texts = List<Text>()
  size = 20 + rng.below(100)
  for name in fund_names[..3] {
    has_dividends = rng.chance(0.5)
    var file = File {
      ..any_file(name, size, edit rng, has_dividends),
      gives_dividends: has_dividends,
    }

    texts.push(with_gaps(edit file, edit rng))
    files.push(file)
  }

  expect_plain_report(files, texts, Choices {
    ..any_choices(size, edit rng),
    is_total_return: rng.chance(0.5),
  })
}

const sample_files = embed "../samples/"

test "the samples get the plain version's report" with scenarios {
  texts = sample_files.map(file => file.1.utf8_lossy())
  files = List.filled_by(texts.size, at => File {
    name: sample_files[at].0.trim_suffix(".csv"),
    quotes: price_file.parse(texts[at]),
  })

  expect_plain_report(files, texts, Choices {
    periods: [(0, 30_000), (18_262, 18_627)],
    rank_by: each("decline", "volatility", "beta"),
    decline_count: 3,
    max_volatility: 10,
    max_beta: 1,
    max_decline: 15,
    max_recovery: 400,
  })
}
