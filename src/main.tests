// These tests run the real main on a simulated machine.
import decimal
import random
import time { Date }
import server/scenarios { CommandResult, run_command, start_command, write_file }
import ./history { Quote }
import ./plain
import ./plain_report { Choices, File }
import ./end_to_end/generators { any_choices, any_file, arguments }
import ./end_to_end/machine {
  bold, calm, expect_refusal, market, on_empty_disk, refused, with_files, write_monthly,
}

test "a whole report" with scenarios {
  with_files([market, bold, calm], () => {
    expected = """
      2024-01-01 to 2024-01-29: 5 dates that every file covers
      Left out of calm: 1 date that another file lacks

      Ranked by worst decline, smoothest first
      Rank  Fund                Volatility  Beta  Worst decline
         1  calm                    17.51%  0.04          4.00%
         2  bold                   186.51%  2.00         20.00%
            market (benchmark)      93.25%  1.00         10.00%

      Worst declines and recovery times
      Fund    Decline  Peak        Trough      Recovered   From trough  From peak
      calm      4.00%  2024-01-01  2024-01-22  not yet         7+ days   28+ days
      bold     20.00%  2024-01-08  2024-01-15  2024-01-29      14 days    21 days
      market   10.00%  2024-01-08  2024-01-15  2024-01-29      14 days    21 days

      """
    expect run_command("-b market.csv bold.csv calm.csv") == CommandResult { stdout: expected }
  })
}

test "each period gets its own report" with scenarios {
  with_files([market, bold], () => {
    early = run_command("-b market.csv bold.csv -p ..2024-01-10").stdout
    late = run_command("-b market.csv bold.csv -p 2024-01-02..").stdout
    expect early.starts_with("2024-01-01 to 2024-01-08: 2 dates")
    expect early.contains("   1  bold                       n/a   n/a           none\n")
    expect late.starts_with("2024-01-08 to 2024-01-29: 4 dates")
    expect run_command("-b market.csv bold.csv -p ..2024-01-10 -p 2024-01-02..").stdout
      == "{early}\n\n{late}"
  })
}

test "a fund's next worst declines follow its worst" with scenarios {
  on_empty_disk(() => {
    write_file("saw.csv", "date,close\n2024-01-01,10\n2024-01-02,9\n2024-01-03,10\n2024-01-04,5\n")
    worst = "saw    50.00%  2024-01-03  2024-01-04  not yet         0+ days    1+ days\n"
    next = "       10.00%  2024-01-01  2024-01-02  2024-01-03        1 day     2 days\n"
    expect run_command("-b saw.csv saw.csv").stdout.ends_with(worst + next)
    expect not run_command("-b saw.csv saw.csv -n 1").stdout.contains("10.00%")
  })
}

test "files with the same name go by their paths" with scenarios {
  with_files([market, bold], () => {
    write_file("bold", calm.text)
    expect run_command("-b market.csv bold.csv bold").stdout.contains("2  bold.csv ")
  })
}

test "bad input gets a reason and no report" with scenarios {
  with_files([market, bold, calm], () => {
    write_file("bad.csv", "date,close,split\n2024-01-01,1,2\n")
    write_file("latin.csv", concat(["date,close,note\n2024-01-01,1,caf", [u8(0xe9)]]))
    expect run_command("-b market.csv latin.csv") == refused("latin.csv: it isn't UTF-8 text")
    expect run_command("-b market.csv gone.csv") == refused("gone.csv: no such file or folder")
    expect run_command("-b market.csv bold.csv bad.csv")
      == refused("bad.csv: line 2: the split must be empty or NEW:OLD, as in 2:1")
    expect run_command("-b calm.csv bold.csv -p .. -p ..2024-01-01") == refused(
      "the files share fewer than two dates in ..2024-01-01. bold starts on 2024-01-01, "
        + "and calm ends on 2024-01-29"
    )
    expect run_command(
      each("bold.csv", "-b market.csv", "-b market.csv bold.csv -p 2024")
    ).exit_code == 2
  })
}

test "long closes are rounded, whatever splits another file has" with scenarios {
  on_empty_disk(() => {
    write_file(
      "market.csv",
      """
        date,close,split
        2020-01-31,100.12999725341797,
        2020-02-28,102.41000366210938,
        2020-03-31,99.05000305175781,
        2020-04-30,103.0,
        """,
    )
    write_file(
      "export.csv",
      """
        Date,Open,Close,Volume
        2020-01-31,24.9,25.309999465942383,1200
        2020-02-28,25.4,26.1200008392334,900
        2020-03-31,26.0,22.079999923706055,4100
        2020-04-30,22.3,26.1200008392334,800
        """,
    )
    write_file(
      "halved.csv",
      """
        date,close,split
        2020-01-31,60,
        2020-02-28,30,2:1
        2020-03-31,29.4,
        2020-04-30,31,
        """,
    )
    stdout = """
      2020-01-31 to 2020-04-30: 4 dates that every file covers

      Ranked by worst decline, smoothest first
      Rank  Fund                Volatility  Beta  Worst decline
         1  halved                  13.44%  0.86          2.00%
         2  export                  59.02%  4.33         15.47%
            market (benchmark)      13.26%  1.00          3.28%

      Worst declines and recovery times
      Fund    Decline  Peak        Trough      Recovered   From trough  From peak
      halved    2.00%  2020-02-28  2020-03-31  2020-04-30      30 days    62 days
      export   15.47%  2020-02-28  2020-03-31  2020-04-30      30 days    62 days
      market    3.28%  2020-02-28  2020-03-31  2020-04-30      30 days    62 days

      """
    expect run_command("-b market.csv export.csv halved.csv") == CommandResult { stdout }
  })
}

test "the rounded close is the price, for ranks, recoveries and limits" with scenarios {
  on_empty_disk(() => {
    write_monthly("market.csv", "100 90 95")
    write_monthly("a.csv", "100 74.999999995 99.999999995")
    write_monthly("b.csv", "100.000000005 75 100")
    write_monthly("c.csv", "100.00000000499999999999 7.50000000049e1 100")
    stdout = """
      2020-01-31 to 2020-03-31: 3 dates that every file covers

      Ranked by worst decline, smoothest first
      Rank  Fund                Volatility  Beta  Worst decline
         1  a                      143.93%  3.75         25.00%
         1  c                      143.93%  3.75         25.00%
         3  b                      143.93%  3.75         25.00%
            market (benchmark)      38.38%  1.00         10.00%

      Worst declines and recovery times
      Fund    Decline  Peak        Trough      Recovered   From trough  From peak
      a        25.00%  2020-01-31  2020-02-28  2020-03-31      32 days    60 days
      c        25.00%  2020-01-31  2020-02-28  2020-03-31      32 days    60 days
      b        25.00%  2020-01-31  2020-02-28  not yet        32+ days   60+ days
      market   10.00%  2020-01-31  2020-02-28  not yet        32+ days   60+ days

      The club's limits
      a  within the limits
      c  within the limits
      b  BROKE the decline limit of 25%: just over from 2020-01-31 to 2020-02-28

      """
    expect run_command("-b market.csv --max-decline 25 a.csv b.csv c.csv")
      == CommandResult { stdout, exit_code: 1 }
  })
}

test "a long close is refused beside a split, or if it rounds to 0" with scenarios {
  on_empty_disk(() => {
    write_monthly("market.csv", "100 90 95")
    write_file(
      "fund.csv",
      """
        date,close,split
        2020-01-31,1.000000004,
        2020-02-28,0.500000002,2:1
        2020-03-31,0.51,
        """,
    )
    expect run_command("-b market.csv fund.csv") == refused(
      "fund.csv: line 2: the close has more than 8 decimal places, and can't be rounded because "
        + "the file declares a split"
    )

    write_monthly("fund.csv", "0.000000005 0.00000002 0.0000000049")
    expect run_command("-b market.csv fund.csv") == refused(
      "fund.csv: line 4: the close must be a number above 0 and at most 90000000, once it's "
        + "rounded to 8 decimal places"
    )
  })
}

const december = """
  date,close
  2023-12-21,100
  2023-12-22,102
  2023-12-26,97
  2023-12-27,99
  2023-12-28,103
  2023-12-29,104
  """

test "a holiday's row changes nothing" with scenarios {
  on_empty_disk(() => {
    write_file("market.csv", december)
    write_file(
      "fund.csv",
      """
        date,close
        2023-12-21,50
        2023-12-22,52
        2023-12-25,
        2023-12-26,47
        2023-12-27,49
        2023-12-28,52
        2023-12-29,53
        """,
    )
    stdout = """
      2023-12-21 to 2023-12-29: 6 dates that every file covers

      Ranked by worst decline, smoothest first
      Rank  Fund                Volatility  Beta  Worst decline
         1  fund                    95.20%  1.84          9.62%
            market (benchmark)      51.28%  1.00          4.90%

      Worst declines and recovery times
      Fund    Decline  Peak        Trough      Recovered   From trough  From peak
      fund      9.62%  2023-12-22  2023-12-26  2023-12-28       2 days     6 days
      market    4.90%  2023-12-22  2023-12-26  2023-12-28       2 days     6 days

      """
    expect run_command("-b market.csv fund.csv") == CommandResult { stdout }
  })
}

test "a date with no price is left out of the other files, and not of its own" with scenarios {
  on_empty_disk(() => {
    write_file("market.csv", december)
    write_file(
      "export.csv",
      """
        Date,Open,High,Low,Close,Adj Close,Volume
        2023-12-21,20,20,20,20.00,19.100000381469727,900
        2023-12-22,21,21,21,21.00,20.049999237060547,800
        2023-12-26,null,null,null,null,null,null
        2023-12-27,19,19,19,19.50,18.6200008392334,700
        2023-12-28,20,20,20,20.50,20.5,650
        2023-12-29,21,21,21,21.25,21.25,600
        """,
    )
    write_file(
      "steady.csv",
      """
        date,close
        2023-12-21,10
        2023-12-22,10.1
        2023-12-26,9.5
        2023-12-27,10
        2023-12-28,10.2
        2023-12-29,10.3
        """,
    )
    stdout = """
      2023-12-21 to 2023-12-29: 5 dates that every file covers
      Left out of market: 1 date that another file lacks
      Left out of steady: 1 date that another file lacks

      Ranked by worst decline, smoothest first
      Rank  Fund                Volatility  Beta  Worst decline
         1  steady                  16.93%  0.42          0.99%
         2  export                  79.82%  1.88          7.14%
            market (benchmark)      39.61%  1.00          2.94%

      Worst declines and recovery times
      Fund    Decline  Peak        Trough      Recovered   From trough  From peak
      steady    0.99%  2023-12-22  2023-12-27  2023-12-28        1 day     6 days
      export    7.14%  2023-12-22  2023-12-27  2023-12-29       2 days     7 days
      market    2.94%  2023-12-22  2023-12-27  2023-12-28        1 day     6 days

      """
    expect run_command("-b market.csv export.csv steady.csv") == CommandResult { stdout }
  })
}

test "a row with no price is never a peak, a trough, a recovery or an end for the limits"
    with scenarios {
  on_empty_disk(() => {
    write_file(
      "market.csv",
      """
        date,close
        2023-12-20,NULL
        2023-12-21,100
        2023-12-22,102
        2023-12-25,{" "}
        2023-12-26,97
        2023-12-27,99
        2023-12-28,103
        2023-12-29,104
        """,
    )
    write_file(
      "down.csv",
      """
        date,close
        2024-01-02,null
        2024-01-01,
        2023-12-29,
        2023-12-28,39
        2023-12-27,38
        2023-12-26,39.2
        2023-12-25,Null
        2023-12-22,39.5
        2023-12-21,39
        2023-12-20,""
        """,
    )
    write_file(
      "back.csv",
      """
        date,close
        2023-12-21,80
        2023-12-22,70
        2023-12-25,
        2023-12-26,
        2023-12-27,80
        2023-12-28,81
        2023-12-29,82
        """,
    )
    stdout = """
      2023-12-21 to 2023-12-28: 4 dates that every file covers
      Left out of market: 2 dates that another file lacks
      Left out of down: 1 date that another file lacks
      Left out of back: 1 date that another file lacks

      Ranked by worst decline, smoothest first
      Rank  Fund                Volatility   Beta  Worst decline
         1  down                    42.41%   0.94          3.80%
         2  back                   167.58%  -2.53         12.50%
            market (benchmark)      44.91%   1.00          2.94%

      Worst declines and recovery times
      Fund    Decline  Peak        Trough      Recovered   From trough  From peak
      down      3.80%  2023-12-22  2023-12-27  not yet         1+ days    6+ days
      back     12.50%  2023-12-21  2023-12-22  2023-12-27       5 days     6 days
      market    2.94%  2023-12-22  2023-12-27  2023-12-28        1 day     6 days

      The club's limits
      down  UNCHECKED: recovery needs prices after 2023-12-28, when it was still down
      back  BROKE the decline limit of 10%: 12.50% from 2023-12-21 to 2023-12-22

      """
    expect run_command("-b market.csv --max-decline 10 --max-recovery 7 down.csv back.csv")
      == CommandResult { stdout, exit_code: 1 }
  })
}

test "for a total return, the adjusted close decides whether a row has a price" with scenarios {
  on_empty_disk(() => {
    write_file("market.csv", december)
    write_file(
      "fund.csv",
      """
        Date,Close,Adj Close
        2023-12-21,30,29
        2023-12-22,null,30
        2023-12-26,,null
        2023-12-27,28,27
        2023-12-28,29,29
        2023-12-29,31,31
        """,
    )
    stdout = """
      2023-12-21 to 2023-12-29: 5 dates that every file covers
      Left out of market: 1 date that another file lacks
      Dividends are reinvested
      Price only for market: its file gives no dividends

      Ranked by worst decline, smoothest first
      Rank  Fund                Volatility  Beta  Worst decline  Return  Per year
         1  fund                   110.15%  2.52         10.00%   6.90%       n/a
            market (benchmark)      39.61%  1.00          2.94%   4.00%       n/a

      Worst declines and recovery times
      Fund    Decline  Peak        Trough      Recovered   From trough  From peak
      fund     10.00%  2023-12-22  2023-12-27  2023-12-29       2 days     7 days
      market    2.94%  2023-12-22  2023-12-27  2023-12-28        1 day     6 days

      """
    expect run_command("--total-return -b market.csv fund.csv") == CommandResult { stdout }
  })
}

test "a split or a dividend on a row with no price is neither a loss nor a gain" with scenarios {
  on_empty_disk(() => {
    flat = """
      date,close,split,dividend
      2023-12-21,100,,
      2023-12-22,,2:1,
      2023-12-26,50,,
      2023-12-27,null,null,2
      2023-12-28,,,1
      2023-12-29,23,2:1,0.5
      """
    write_file("market.csv", december)
    write_file("flat.csv", flat)
    command = "-b market.csv --max-decline 0 flat.csv"
    outcome = run_command("--total-return {command}")
    expect outcome.exit_code == 0
    expect outcome.stdout.contains("flat                     0.00%  0.00           none   0.00%")
    expect run_command(command).stdout.ends_with("0%: 8.00% from 2023-12-26 to 2023-12-29\n")

    write_file("flat.csv", flat.replace("23,2:1", "23,3:1"))
    expect run_command("--total-return {command}") == refused(
      "flat.csv: 2023-12-28 has no price, and its split or dividend can't be combined exactly with "
        + "those up to the next price. Declare it on a row that has a price"
    )
  })
}

test "rows with no price don't excuse a bad file" with scenarios {
  (rows, message) = each(
    (
      "21,50 22, 25,null 26,N/A 27,49 28,51",
      "line 5: the close must be a number above 0 and at most 90000000, once it's rounded to 8 "
        + "decimal places",
    ),
    ("21,50 22,52 32,null 26,47", "line 4: the date must be a real one, written as 2020-12-31"),
    ("21,50 22,52 26,null 26,47 27,49", "there's more than one price for 2023-12-26"),
    ("21,null 22,", "there are no prices"),
  )

  on_empty_disk(() => {
    write_file("market.csv", december)
    write_file("fund.csv", "date,close\n" + rows.words().map(row => "2023-12-{row}\n").join(""))
    expect run_command("-b market.csv fund.csv") == refused("fund.csv: {message}")
  })
}

test "ditto marks are refused, and don't swallow a row" with scenarios {
  text = "date,close,note\n2020-01-01,100,\"\n2020-01-02,50,\"\n2020-01-03,101,\n"
  expect_refusal(
    text,
    "line 2: a cell holds a line break. Look for a stray quote, such as a ditto mark",
    basis: each("", "--total-return "),
  )
}

test "of several bad files among many, the first is named" with scenarios {
  with_files([market, bold, calm], () => {
    write_file("bad.csv", "date,close\n2024-02-30,1\n")
    good = "bold.csv calm.csv ".repeat(each(1, 2, 20))
    expect run_command("-b market.csv {good}bad.csv gone.csv {good}gone.csv")
      == refused("bad.csv: line 2: the date must be a real one, written as 2020-12-31")
  })
}

test "a reader that goes away ends the tool with 141" with scenarios {
  with_files([market, bold], () => {
    process = start_command("-b market.csv bold.csv")
    process.close_output()
    expect process.wait_for_exit(1m) == 141
  })
}

const fund_names = ["market", "a", "fonds-é", "基金", "bell\u{7}", "\u{200e}marked"]

fn expect_plain_report(files: [File], texts: [Text], choices: Choices) {
  on_empty_disk(() => {
    for at, file in files { write_file("{file.name}.csv", texts[at]) }
    names = files.map(file => "{file.name}.csv").join(" ")
    outcome = run_command("{arguments(choices)} -b {names}")
    match plain_report.text(files, choices) {
      some(stdout) => {
        is_within = not stdout.contains("BROKE") and not stdout.contains("UNCHECKED")
        expect outcome == CommandResult { stdout, exit_code: if is_within { 0 } else { 1 } }
      }
      none => expect outcome.exit_code == 2 and outcome.stderr.contains("fewer than two dates")
    }
  })
}

test "generated files get the plain version's report" (seed: u32) with scenarios {
  set_time_limit(120s)
  var rng = random.new(seed)
  size = 8 + rng.below(if rng.chance(0.5) { 40 } else { 700 })
  files = fund_names[..2 + rng.below(5)].map(name => any_file(name, size, edit rng))
  texts = files.map(file => plain.csv_text(file.quotes, edit rng))
  expect_plain_report(files, texts, any_choices(size, edit rng))
}

test "files of all three kinds get the plain version's report, with the option or without" (
  seed: u32,
) with scenarios {
  set_time_limit(120s)
  var rng = random.new(seed), files = List<File>(), texts = List<Text>()
  size = 8 + rng.below(if rng.chance(0.7) { 40 } else { 300 })
  is_total_return = rng.chance(0.8)
  for name in fund_names[..2 + rng.below(5)] {
    has_column = rng.chance(0.6)
    var file = any_file(name, size, edit rng, has_dividends: has_column and rng.chance(0.9))
    var text = plain.csv_text(file.quotes, edit rng, has_dividends: has_column)
    file.gives_dividends = has_column
    if is_total_return and rng.chance(0.2) {
      text = text.replace("close", "Adj Close")
      file.quotes = file.quotes.map(quote => Quote { day: quote.day, close: quote.close })
      file.gives_dividends = true
    }

    files.push(file)
    texts.push(text)
  }

  expect_plain_report(files, texts, Choices { ..any_choices(size, edit rng), is_total_return })
}

// Writes each close with more digits, up to half a unit below it or just under that above it.
fn with_long_closes(quotes: [Quote], edit rng: random.Rng) -> Text {
  rows = quotes.map(quote => {
    extra = if rng.chance(0.2) { 999_999 * rng.below(2) } else { rng.below(1_000_000) }
    close = decimal.text(i128(quote.close) * 1_000_000 - 500_000 + extra, 14)
    "{Date.from_day_number(quote.day)},{close}\n"
  })

  "date,close\n" + rows.join("")
}

test "files with long closes get the report for their rounded closes" (seed: u32) with scenarios {
  set_time_limit(120s)
  var rng = random.new(seed)
  size = 8 + rng.below(100)
  files = fund_names[..3].map(name => any_file(name, size, edit rng))
  texts = files.map(file => if file.quotes.all(quote => quote.split == history.no_split) {
    with_long_closes(file.quotes, edit rng)
  } else {
    plain.csv_text(file.quotes, edit rng)
  })

  expect_plain_report(files, texts, any_choices(size, edit rng))
}

// Writes a file with rows that have no price, and leaves it with just the quotes that it stands
// for. Some rows lose their close, and some have their split or dividend declared a day early.
fn with_gaps(edit file: File, edit rng: random.Rng) -> Text {
  var rows = List<Quote>(), unpriced = List<Int>()
  for quote in file.quotes {
    var row = quote
    declares = quote.split != history.no_split or quote.dividend > 0
    if rng.chance(if declares { 0.7 } else { 0.1 }) {
      early = rng.below(quote.dividend + 1)
      rows.push(Quote { ..quote, day: quote.day - 1, dividend: early })
      unpriced.push(quote.day - 1)
      row = Quote { ..quote, split: history.no_split, dividend: quote.dividend - early }
    }

    rows.push(row)
    if not declares and rng.chance(0.1) { unpriced.push(quote.day) }
  }

  file.quotes.retain(quote => not unpriced.has(quote.day))
  plain.csv_text(rows, edit rng, has_dividends: file.gives_dividends, unpriced)
}

test "files with rows that have no price get the report for those that have one" (seed: u32)
    with scenarios {
  set_time_limit(120s)
  var rng = random.new(seed), files = List<File>(), texts = List<Text>()
  size = 20 + rng.below(100)
  for name in fund_names[..3] {
    has_dividends = rng.chance(0.5)
    var file = File {
      ..any_file(name, size, edit rng, has_dividends),
      gives_dividends: has_dividends,
    }

    texts.push(with_gaps(edit file, edit rng))
    files.push(file)
  }

  expect_plain_report(files, texts, Choices {
    ..any_choices(size, edit rng),
    is_total_return: rng.chance(0.5),
  })
}

const sample_files = embed "../samples/"

test "the samples get the plain version's report" with scenarios {
  texts = sample_files.map(file => file.1.utf8_lossy())
  files = List.filled_by(texts.size, at => File {
    name: sample_files[at].0.trim_suffix(".csv"),
    quotes: price_file.parse(texts[at]),
  })

  expect_plain_report(files, texts, Choices {
    periods: [(0, 30_000), (18_262, 18_627)],
    rank_by: each("decline", "volatility", "beta"),
    decline_count: 3,
    max_volatility: 10,
    max_beta: 1,
    max_decline: 15,
    max_recovery: 400,
  })
}
