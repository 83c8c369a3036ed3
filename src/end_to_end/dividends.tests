// Reports with --total-return, from a dividend column or an adjusted close.
import server/scenarios { CommandResult, run_command, write_file }
import ./machine { expect_refusal, on_empty_disk, refused }

test "an income fund that breaks the limits by price keeps them with its dividends" with scenarios {
  on_empty_disk(() => {
    write_file(
      "market.csv",
      """
        date,close,dividend
        2021-12-31,100,
        2022-06-30,88,1
        2022-12-30,92,1
        2023-06-30,103,1
        2023-12-29,108,1
        """,
    )
    write_file(
      "income.csv",
      """
        date,close,dividend
        2021-12-31,50,
        2022-06-30,44,2
        2022-12-30,45,2
        2023-06-30,46,2
        2023-12-29,47,2
        """,
    )
    write_file(
      "growth.csv",
      """
        date,close
        2021-12-31,20
        2022-06-30,18.2
        2022-12-30,19
        2023-06-30,22
        2023-12-29,25
        """,
    )
    reinvested = """
      2021-12-31 to 2023-12-29: 5 dates that every file covers
      Dividends are reinvested
      Price only for growth: its file gives no dividends

      Ranked by worst decline, smoothest first
      Rank  Fund                Volatility  Beta  Worst decline  Return  Per year
         1  income                  10.39%  0.68          8.00%  11.66%     5.69%
         2  growth                  15.98%  1.04          9.00%  25.00%    11.84%
            market (benchmark)      14.43%  1.00         11.00%  12.52%     6.09%

      Worst declines and recovery times
      Fund    Decline  Peak        Trough      Recovered   From trough  From peak
      income    8.00%  2021-12-31  2022-06-30  2023-06-30     365 days   546 days
      growth    9.00%  2021-12-31  2022-06-30  2023-06-30     365 days   546 days
      market   11.00%  2021-12-31  2022-06-30  2023-06-30     365 days   546 days

      The club's limits
      income  within the limits
      growth  within the limits

      """
    expect run_command(
      "-b market.csv --total-return --max-decline 10 --max-recovery 600 income.csv growth.csv"
    ) == CommandResult { stdout: reinvested }

    by_price = """
      2021-12-31 to 2023-12-29: 5 dates that every file covers

      Ranked by worst decline, smoothest first
      Rank  Fund                Volatility  Beta  Worst decline
         1  growth                  15.98%  1.05          9.00%
         2  income                  10.07%  0.66         12.00%
            market (benchmark)      14.38%  1.00         12.00%

      Worst declines and recovery times
      Fund    Decline  Peak        Trough      Recovered   From trough  From peak
      growth    9.00%  2021-12-31  2022-06-30  2023-06-30     365 days   546 days
      income   12.00%  2021-12-31  2022-06-30  not yet       547+ days  728+ days
      market   12.00%  2021-12-31  2022-06-30  2023-06-30     365 days   546 days

      The club's limits
      growth  within the limits
      income  BROKE the decline limit of 10%: 12.00% from 2021-12-31 to 2022-06-30
      income  BROKE the recovery limit of 600 days: 728+ days from 2021-12-31, and still down

      """
    expect run_command("-b market.csv --max-decline 10 --max-recovery 600 income.csv growth.csv")
      == CommandResult { stdout: by_price, exit_code: 1 }
  })
}

test "a drop of just the dividend is no loss, and a holding that's exactly back has recovered"
    with scenarios {
  on_empty_disk(() => {
    write_file(
      "market.csv",
      """
        date,close
        2023-01-31,100
        2023-02-28,102
        2023-03-31,99
        2023-04-28,101
        2023-05-31,104
        """,
    )
    write_file(
      "flat.csv",
      """
        date,close,split,dividend
        2023-01-31,30.3,,
        2023-02-28,29.4,,0.9
        2023-03-31,9.7,3:1,0.1
        2023-04-28,9.59,,0.11
        2023-05-31,9.52,,0.07
        """,
    )
    write_file(
      "back.csv",
      """
        Date,Close,Dividends
        2023-01-31,11,0
        2023-02-28,9,1
        2023-03-31,7,2
        2023-04-28,7.7,0.0
        2023-05-31,7.69999999,0
        """,
    )
    write_file(
      "cash.csv",
      """
        date,close,dividend
        2023-01-31,1,
        2023-02-28,1,
        2023-03-31,1,
        2023-04-28,1,
        2023-05-31,1,
        """,
    )
    stdout = """
      2023-01-31 to 2023-05-31: 5 dates that every file covers
      Dividends are reinvested
      Price only for market: its file gives no dividends

      Ranked by worst decline, smoothest first
      Rank  Fund                Volatility  Beta  Worst decline  Return  Per year
         1  flat                     0.00%  0.00           none   0.00%       n/a
         1  cash                     0.00%  0.00           none   0.00%       n/a
         3  back                    27.21%  0.05          9.09%   0.00%       n/a
            market (benchmark)       9.33%  1.00          2.94%   4.00%       n/a

      Worst declines and recovery times
      Fund    Decline  Peak        Trough      Recovered   From trough  From peak
      flat       none
      cash       none
      back      9.09%  2023-01-31  2023-02-28  2023-04-28      59 days    87 days
                0.00%  2023-04-28  2023-05-31  not yet         0+ days   33+ days
      market    2.94%  2023-02-28  2023-03-31  2023-05-31      61 days    92 days

      The club's limits
      flat  within the limits
      cash  within the limits
      back  BROKE the decline limit of 0%: 9.09% from 2023-01-31 to 2023-02-28

      """
    expect run_command("-b market.csv --total-return --max-decline 0 flat.csv back.csv cash.csv")
      == CommandResult { stdout, exit_code: 1 }
  })
}

test "a dividend counts on a date that another file lacks, but not on a period's first"
    with scenarios {
  on_empty_disk(() => {
    write_file(
      "market.csv",
      """
        date,close
        2021-12-31,100
        2022-06-30,88
        2022-12-30,92
        2023-06-30,103
        2023-12-29,108
        """,
    )
    write_file(
      "income.csv",
      """
        date,close,dividend
        2023-12-29,36,
        2023-06-30,38,
        2023-03-31,40,4
        2022-12-30,45,
        2022-06-30,44,3
        2021-12-31,50,5
        """,
    )
    write_file(
      "gold.csv",
      """
        date,close
        2021-12-31,170
        2022-06-30,168
        2022-12-30,171
        2023-06-30,160
        2023-12-29,175
        """,
    )
    stdout = """
      2022-06-30 to 2023-06-30: 3 dates that every file covers
      Left out of income: 1 date that another file lacks
      Dividends are reinvested
      Price only for market: its file gives no dividends
      Price only for gold: its file gives no dividends

      Ranked by worst decline, smoothest first
      Rank  Fund                Volatility   Beta  Worst decline  Return  Per year
         1  gold                     8.22%  -1.11          6.43%  -4.76%    -4.76%
         2  income                   9.39%  -1.27          7.11%  -5.00%    -5.00%
            market (benchmark)       7.41%   1.00           none  17.05%    17.05%

      Worst declines and recovery times
      Fund    Decline  Peak        Trough      Recovered  From trough  From peak
      gold      6.43%  2022-12-30  2023-06-30  not yet        0+ days  182+ days
      income    7.11%  2022-12-30  2023-06-30  not yet        0+ days  182+ days
      market     none


      2022-12-30 to 2023-12-29: 3 dates that every file covers
      Left out of income: 1 date that another file lacks
      Dividends are reinvested
      Price only for market: its file gives no dividends
      Price only for gold: its file gives no dividends

      Ranked by worst decline, smoothest first
      Rank  Fund                Volatility   Beta  Worst decline   Return  Per year
         1  gold                    15.83%  -2.23          6.43%    2.34%       n/a
         2  income                   1.85%  -0.26         12.00%  -12.00%       n/a
            market (benchmark)       7.11%   1.00           none   17.39%       n/a

      Worst declines and recovery times
      Fund    Decline  Peak        Trough      Recovered   From trough  From peak
      gold      6.43%  2022-12-30  2023-06-30  2023-12-29     182 days   364 days
      income   12.00%  2022-12-30  2023-12-29  not yet         0+ days  364+ days
      market     none

      """
    expect run_command(
      "-b market.csv --total-return -p 2022-06-30..2023-06-30 -p 2022-12-30.. income.csv gold.csv"
    ) == CommandResult { stdout }
  })
}

test "an adjusted close isn't adjusted again for splits or dividends" with scenarios {
  on_empty_disk(() => {
    write_file(
      "market.csv",
      """
        Date,Adj Close
        2021-12-31,96
        2022-06-30,85.5
        2022-12-30,90.3
        2023-06-30,102
        2023-12-29,108
        """,
    )
    write_file(
      "export.csv",
      """
        Date,Close,Adj Close,Dividends,Stock Splits
        2021-12-31,50,42.12999725341797,0.0,0.0
        2022-06-30,44,38.7599983215332,2.0,0.0
        2022-12-30,45,41.400001525878906,2.0,2.0
        2023-06-30,46,44.15999984741211,2.0,0.0
        2023-12-29,47,47.0,2.0,0.0
        """,
    )
    write_file(
      "declared.csv",
      """
        date,close,split,adj close
        2021-12-31,80,,39.123456789
        2022-06-30,72,,35.5
        2022-12-30,38,2:1,37.5
        2023-06-30,41,,40.75
        2023-12-29,40,,40
        """,
    )
    stdout = """
      2021-12-31 to 2023-12-29: 5 dates that every file covers
      Dividends are reinvested

      Ranked by worst decline, smoothest first
      Rank  Fund                Volatility  Beta  Worst decline  Return  Per year
         1  export                  10.37%  0.68          8.00%  11.56%     5.64%
         2  declared                11.38%  0.73          9.26%   2.24%     1.12%
            market (benchmark)      14.35%  1.00         10.94%  12.50%     6.08%

      Worst declines and recovery times
      Fund      Decline  Peak        Trough      Recovered   From trough  From peak
      export      8.00%  2021-12-31  2022-06-30  2023-06-30     365 days   546 days
      declared    9.26%  2021-12-31  2022-06-30  2023-06-30     365 days   546 days
                  1.84%  2023-06-30  2023-12-29  not yet         0+ days  182+ days
      market     10.94%  2021-12-31  2022-06-30  2023-06-30     365 days   546 days

      """
    expect run_command("-b market.csv --total-return export.csv declared.csv")
      == CommandResult { stdout }
  })
}

test "the limits count dividends after the shared dates end" with scenarios {
  on_empty_disk(() => {
    write_file(
      "market.csv",
      """
        date,close,dividend
        2023-01-31,100,
        2023-02-28,102,
        2023-03-31,99,
        """,
    )
    write_file(
      "payout.csv",
      """
        date,close,dividend
        2023-01-31,20.12999725341797,
        2023-02-28,19.87999725341797,0.25
        2023-03-31,21,
        2023-04-28,14,7
        2023-05-31,14.5,
        """,
    )
    write_file(
      "crash.csv",
      """
        date,close,dividend
        2023-01-31,20,
        2023-02-28,20.5,
        2023-03-31,21,
        2023-04-28,14,2.8
        2023-05-31,14.5,
        """,
    )
    stdout = """
      2023-01-31 to 2023-03-31: 3 dates that every file covers
      Left out of payout: 2 dates that another file lacks
      Left out of crash: 2 dates that another file lacks
      Dividends are reinvested

      Ranked by worst decline, smoothest first
      Rank  Fund                Volatility   Beta  Worst decline  Return  Per year
         1  payout                  14.02%  -1.14           none   5.63%       n/a
         1  crash                    0.15%   0.01           none   5.00%       n/a
            market (benchmark)      12.29%   1.00          2.94%  -1.00%       n/a

      Worst declines and recovery times
      Fund    Decline  Peak        Trough      Recovered  From trough  From peak
      payout     none
      crash      none
      market    2.94%  2023-02-28  2023-03-31  not yet        0+ days   31+ days

      The club's limits
      payout  within the limits
      crash   BROKE the decline limit of 15%: 20.00% from 2023-03-31 to 2023-04-28

      """
    expect run_command("-b market.csv --total-return --max-decline 15 payout.csv crash.csv")
      == CommandResult { stdout, exit_code: 1 }
  })
}

test "a bad dividend refuses the run, even outside the period" with scenarios {
  on_empty_disk(() => {
    write_file(
      "market.csv",
      """
        date,close,dividend
        2021-12-31,100,
        2022-06-30,88,1
        2022-12-30,92,1
        2023-06-30,103,1
        2023-12-29,108,1
        """,
    )
    write_file(
      "income.csv",
      """
        date,close,dividend
        2021-12-31,50,
        2022-06-30,44,-2
        2022-12-30,45,2
        2023-06-30,46,2
        2023-12-29,47,2
        """,
    )
    expect run_command("-b market.csv --total-return -p 2022-12-30.. income.csv") == refused(
      "income.csv: line 3: the dividend column must be empty or have a number from 0 to 90000000 "
        + "that needs at most 8 decimal places"
    )

    write_file(
      "income.csv",
      """
        date,close,dividend
        2021-12-31,50,
        2022-06-30,44,2.0000000000
        2022-12-30,45,0.123456789
        2023-06-30,46,2
        2023-12-29,47,2
        """,
    )
    expect run_command("-b market.csv --total-return income.csv") == refused(
      "income.csv: line 4: the dividend column must be empty or have a number from 0 to 90000000 "
        + "that needs at most 8 decimal places"
    )
    expect run_command("-b market.csv income.csv").exit_code == 0

    write_file("both.csv", "date,close,Dividend,Dividends\n2021-12-31,50,,\n")
    expect run_command("-b both.csv --total-return income.csv")
      == refused("both.csv: there's both a dividend and a dividends column. Remove one")
  })
}

test "an empty adjusted close beside a close is refused, and doesn't hide a crash" with scenarios {
  text = each(
    "date,close,adj close\n2020-01-01,100,100\n2020-01-02,101,101\n2020-01-03,40,\n",
    """
      Date,Close,Adj Close
      2023-12-21,30,29
      2023-12-22,null,30
      2023-12-26,25,null
      2023-12-27,28,27
      2023-12-28,29,29
      2023-12-29,31,31
      """,
  )

  expect_refusal(text, "line 4: the Adj Close is empty or null, but the close isn't. Fill it in")
}

test "a capital gains column is refused, and its payout isn't shown as a loss" with scenarios {
  expect_refusal(
    "Date,Close,Dividends,Capital gains\n2020-01-01,100,,\n2020-01-02,70,1,29\n",
    "the column \"capital gains\" wouldn't be read. Remove it once the dividends include it",
  )
}

test "an adjusted close allows for capital gains" with scenarios {
  on_empty_disk(() => {
    write_file(
      "market.csv",
      """
        date,close
        2020-01-06,100
        2020-01-07,101
        2020-01-08,100.5
        2020-01-09,102
        2020-01-10,103
        """,
    )
    rows: List<Text> = [
      `Date,Close,Adj Close,Dividends,Capital Gains,Note`,
      `2020-01-06,100,70,0,0,`,
      `2020-01-07,70,70,1,29,"paid, ""in full"""`,
      `2020-01-08,,null,,,`,
      `2020-01-09,null,68,0,0,`,
      `2020-01-10,71,71,0,0,`,
    ]
    write_file("fund.csv", rows.join("\n"))
    stdout = """
      2020-01-06 to 2020-01-10: 4 dates that every file covers
      Left out of market: 1 date that another file lacks
      Dividends are reinvested
      Price only for market: its file gives no dividends

      Ranked by worst decline, smoothest first
      Rank  Fund                Volatility     Beta  Worst decline  Return  Per year
         1  fund                    60.61%  -223.29          2.86%   1.43%       n/a
            market (benchmark)       0.16%     1.00           none   3.00%       n/a

      Worst declines and recovery times
      Fund    Decline  Peak        Trough      Recovered   From trough  From peak
      fund      2.86%  2020-01-07  2020-01-09  2020-01-10        1 day     3 days
      market     none

      The club's limits
      fund  within the limits

      """
    expect run_command("-b market.csv --total-return --max-decline 25 fund.csv")
      == CommandResult { stdout }
  })
}
