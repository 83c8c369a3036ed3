// Rule 7: the dates that other files lack can't clear a fund of a limit, or make it break one.
import random
import server/scenarios { CommandResult, run_command, write_file }
import ../history { Quote }
import ../plain
import ../plain_report { Choices }
import ./generators { any_choices, any_file, arguments, period_end }
import ./machine { market, on_empty_disk, with_files, write_monthly }

test "a hole in another file doesn't hide a crash from the limits" with scenarios {
  with_files([market], () => {
    write_file("flash.csv", "date,close\n2024-01-01,10\n2024-01-03,6\n2024-01-08,10\n")
    outcome = run_command("-b market.csv flash.csv --max-decline 30")
    expect outcome.exit_code == 1
    expect outcome.stdout.contains("   1  flash                      n/a   n/a           none\n")
    expect outcome.stdout.ends_with("limit of 30%: 40.00% from 2024-01-01 to 2024-01-03\n")
  })
}

test "a hole at either end of a period doesn't hide a crash from the limits" with scenarios {
  with_files([market], () => {
    // The market has no price from the 9th to the 14th.
    flash = """
      date,close
      2024-01-01,10
      2024-01-08,10
      2024-01-10,10
      2024-01-12,6
      2024-01-15,10
      2024-01-22,10
      """
    write_file("flash.csv", flash)
    period = each("2024-01-01..2024-01-14", "2024-01-09..2024-01-22")
    outcome = run_command("-b market.csv flash.csv --max-decline 30 --max-recovery 2 -p {period}")
    expect outcome.exit_code == 1
    expect outcome.stdout.contains("   1  flash                      n/a   n/a           none\n")
    expect outcome.stdout.contains("limit of 30%: 40.00% from 2024-01-10 to 2024-01-12\n")
    expect outcome.stdout.contains("BROKE the recovery limit of 2 days: ")
  })
}

test "a hole in another file doesn't make a recovery late" with scenarios {
  with_files([market], () => {
    write_file("quick.csv", "date,close\n2024-01-01,9\n2024-01-08,6\n2024-01-09,9\n2024-01-29,9\n")
    expect run_command("-b market.csv quick.csv --max-recovery 8").exit_code == 0
    expect run_command("-b market.csv quick.csv --max-recovery 7").exit_code == 1
  })
}

test "an out-of-date fund doesn't clear one that crashed later" with scenarios {
  on_empty_disk(() => {
    write_monthly("market.csv", "100 102 99 90 95")
    write_monthly("growth.csv", "50 52 50 31.2 35")
    write_monthly("stale.csv", "10 10.1 10.3")
    stdout = """
      2020-01-31 to 2020-03-31: 3 dates that every file covers
      Left out of market: 2 dates that another file lacks
      Left out of growth: 2 dates that another file lacks

      Ranked by worst decline, smoothest first
      Rank  Fund                Volatility   Beta  Worst decline
         1  stale                    2.42%  -0.20           none
         2  growth                  19.36%   1.59          3.85%
            market (benchmark)      12.19%   1.00          2.94%

      Worst declines and recovery times
      Fund    Decline  Peak        Trough      Recovered  From trough  From peak
      stale      none
      growth    3.85%  2020-02-28  2020-03-31  not yet        0+ days   32+ days
      market    2.94%  2020-02-28  2020-03-31  not yet        0+ days   32+ days

      The club's limits
      stale   within the limits
      growth  BROKE the decline limit of 25%: 40.00% from 2020-02-28 to 2020-04-30

      """
    expect run_command("-b market.csv --max-decline 25 growth.csv stale.csv")
      == CommandResult { stdout, exit_code: 1 }
  })
}

test "a young fund doesn't clear one that crashed earlier" with scenarios {
  on_empty_disk(() => {
    write_monthly("market.csv", "100 90 95 101 100 104")
    write_monthly("old.csv", "80 56 70 81 80 82")
    write_monthly("young.csv", "20 20.1 20.4", first_month: 3)
    stdout = """
      2020-04-30 to 2020-06-30: 3 dates that every file covers
      Left out of market: 3 dates that another file lacks
      Left out of old: 3 dates that another file lacks

      Ranked by worst decline, smoothest first
      Rank  Fund                Volatility  Beta  Worst decline
         1  young                    2.43%  0.20           none
         2  old                      9.14%  0.75          1.23%
            market (benchmark)      12.21%  1.00          0.99%

      Worst declines and recovery times
      Fund    Decline  Peak        Trough      Recovered   From trough  From peak
      young      none
      old       1.23%  2020-04-30  2020-05-29  2020-06-30      32 days    61 days
      market    0.99%  2020-04-30  2020-05-29  2020-06-30      32 days    61 days

      The club's limits
      young  within the limits
      old    BROKE the volatility limit of 20%: 72.76%
      old    BROKE the decline limit of 25%: 30.00% from 2020-01-31 to 2020-02-28
      old    BROKE the recovery limit of 60 days: 90 days from 2020-01-31 to 2020-04-30

      """
    club = "--max-volatility 20 --max-decline 25 --max-recovery 60"
    expect run_command("-b market.csv -p ..2020-06-30 {club} old.csv young.csv")
      == CommandResult { stdout, exit_code: 1 }
  })
}

test "an out-of-date fund doesn't clear another of volatility and beta" with scenarios {
  on_empty_disk(() => {
    write_monthly("market.csv", "100 102 101 93 98 103 105")
    write_monthly("growth.csv", "50 50.9 50.6 42 47 53 54")
    write_monthly("stale.csv", "20 20.1 20.15")
    stdout = """
      2020-01-31 to 2020-03-31: 3 dates that every file covers
      Left out of market: 4 dates that another file lacks
      Left out of growth: 4 dates that another file lacks

      Ranked by worst decline, smoothest first
      Rank  Fund                Volatility  Beta  Worst decline
         1  stale                    0.62%  0.08           none
         2  growth                   5.90%  0.80          0.59%
            market (benchmark)       7.35%  1.00          0.98%

      Worst declines and recovery times
      Fund    Decline  Peak        Trough      Recovered  From trough  From peak
      stale      none
      growth    0.59%  2020-02-28  2020-03-31  not yet        0+ days   32+ days
      market    0.98%  2020-02-28  2020-03-31  not yet        0+ days   32+ days

      The club's limits
      stale   within the limits
      growth  BROKE the volatility limit of 15%: 37.42%
      growth  BROKE the beta limit of 1.2: 2.16

      """
    expect run_command("-b market.csv --max-volatility 15 --max-beta 1.2 growth.csv stale.csv")
      == CommandResult { stdout, exit_code: 1 }
  })
}

test "a new fund doesn't leave another's volatility and beta unchecked" with scenarios {
  on_empty_disk(() => {
    write_monthly("market.csv", "100 102 101 93 98 103 105")
    write_monthly("steady.csv", "30 30.3 30.2 29.5 30 30.6 30.7")
    write_monthly("new.csv", "10 10.3", first_month: 5)
    stdout = """
      2020-06-30 to 2020-07-31: 2 dates that every file covers
      Left out of market: 5 dates that another file lacks
      Left out of steady: 5 dates that another file lacks

      Ranked by worst decline, smoothest first
      Rank  Fund                Volatility  Beta  Worst decline
         1  steady                     n/a   n/a           none
         1  new                        n/a   n/a           none
            market (benchmark)         n/a   n/a           none

      Worst declines and recovery times
      Fund    Decline  Peak  Trough  Recovered  From trough  From peak
      steady     none
      new        none
      market     none

      The club's limits
      steady  within the limits
      new     UNCHECKED: volatility needs three dates
      new     UNCHECKED: beta needs three dates, and a benchmark whose return varies

      """
    expect run_command("-b market.csv --max-volatility 15 --max-beta 1.2 steady.csv new.csv")
      == CommandResult { stdout, exit_code: 1 }
  })
}

test "volatility is judged after the benchmark stops, and beta only until then" with scenarios {
  on_empty_disk(() => {
    write_monthly("market.csv", "100 102 101 93")
    write_monthly("wild.csv", "40 40 40.2 40.1 33 41 36")
    write_file(
      "calm.csv",
      """
        date,close,split,dividend
        2020-01-31,90,,
        2020-02-28,60,,
        2020-03-31,62,,
        2020-04-30,59.5,,
        2020-05-29,29.8,2:1,
        2020-06-30,27.9,,2
        2020-07-31,28,,
        """,
    )
    stdout = """
      2020-02-28 to 2020-04-30: 3 dates that every file covers
      Left out of calm: 3 dates that another file lacks
      Left out of wild: 3 dates that another file lacks
      Dividends are reinvested
      Price only for market: its file gives no dividends
      Price only for wild: its file gives no dividends

      Ranked by worst decline, smoothest first
      Rank  Fund                Volatility  Beta  Worst decline  Return  Per year
         1  wild                     1.82%  0.11          0.25%   0.25%       n/a
         2  calm                    17.88%  1.06          4.03%  -0.83%       n/a
            market (benchmark)      16.85%  1.00          8.82%  -8.82%       n/a

      Worst declines and recovery times
      Fund    Decline  Peak        Trough      Recovered  From trough  From peak
      wild      0.25%  2020-03-31  2020-04-30  not yet        0+ days   30+ days
      calm      4.03%  2020-03-31  2020-04-30  not yet        0+ days   30+ days
      market    8.82%  2020-02-28  2020-04-30  not yet        0+ days   62+ days

      The club's limits
      wild  BROKE the volatility limit of 15%: 55.64%
      calm  BROKE the beta limit of 0.5: 1.06

      """
    club = "--max-volatility 15 --max-beta 0.5"
    expect run_command("-b market.csv --total-return -p 2020-02-01.. {club} calm.csv wild.csv")
      == CommandResult { stdout, exit_code: 1 }
  })
}

// Every line of the run's verdicts that's about the fund "a".
fn verdicts(command: Str) -> List<Text> {
  outcome = run_command(command)
  expect outcome.exit_code <= 1
  outcome.stdout.split_text("The club's limits\n")
    .list()[1..]
    .flat_map(rest => rest.cut_text("\n\n").0.lines())
    .filter(line => line.starts_with("a "))
    .map(line => line[1..].trim().text())
}

fn breaches(command: Str, kind: Str) -> List<Text> {
  verdicts(command).filter(line => line.starts_with("BROKE the {kind} limit"))
}

// The result may start late, stop early and have holes, but it keeps the two middle quotes.
fn with_holes(quotes: [Quote], edit rng: random.Rng) -> List<Quote> {
  middle = quotes.size / 2
  (start, end) = (rng.below(middle + 1), middle + 2 + rng.below(quotes.size - middle - 1))
  quotes[start..end].filter(quote => quotes[middle..middle + 2].has(quote) or rng.chance(0.9))
}

test "no other file or limit changes whether a fund broke the decline or recovery limit" (seed: u32)
    with scenarios {
  set_time_limit(120s)
  var rng = random.new(seed)
  size = 20 + rng.below(150)
  has_dividends = rng.chance(0.5)
  fund = any_file("a", size, edit rng, has_dividends).quotes
  middle = fund.size / 2
  first = if rng.chance(0.3) { Int(fund[rng.below(middle)].day) } else { none }
  last = if rng.chance(0.3) { Int(fund[middle + 1 + rng.below(middle - 1)].day) } else { none }
  basis = if has_dividends { "--total-return " } else { "" }
  period = "{basis}-p {period_end(first)}..{period_end(last)}"
  decline = "--max-decline {rng.below(60)}"
  recovery = "--max-recovery {rng.below(2 * size)}"
  on_empty_disk(() => {
    write_file("a.csv", plain.csv_text(fund, edit rng, has_dividends))

    for name in ["market", "other"] {
      var quotes = with_holes(fund, edit rng)
      for edit quote in quotes { quote.close = 1 + rng.below(100) }
      write_file("{name}.csv", plain.csv_text(quotes, edit rng))
    }

    together = "{period} {decline} {recovery} -b market.csv a.csv other.csv"
    expect breaches(together, "decline") == breaches("{period} {decline} -b a.csv a.csv", "decline")
    expect breaches(together, "recovery")
      == breaches("{period} {recovery} -b a.csv a.csv", "recovery")
  })
}

test "no other fund changes a fund's verdict on any limit" (seed: u32) with scenarios {
  set_time_limit(120s)
  var rng = random.new(seed)
  size = 8 + rng.below(100)
  middle = size / 2
  choices = Choices {
    ..any_choices(size, edit rng),
    periods: [(none, none), (rng.below(middle + 1), middle + 1 + rng.below(middle))],
    is_total_return: rng.chance(0.5),
    max_volatility: rng.below(300),
  }

  on_empty_disk(() => {
    for name in ["market", "a", "other"] {
      sample = plain.Sample {
        shape: :walk,
        has_splits: rng.chance(0.4),
        has_dividends: rng.chance(0.5),
        seed: u32.wrap(rng.next()),
      }

      quotes = with_holes(sample.quotes(2 * middle + 1), edit rng)
      write_file("{name}.csv", plain.csv_text(quotes, edit rng, sample.has_dividends))
    }

    alone = "{arguments(choices)} -b market.csv a.csv"
    expected = verdicts(alone)
    expect expected.size >= choices.periods.size
    expect verdicts("{alone} other.csv") == expected
  })
}
