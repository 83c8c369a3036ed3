// Reports for files in which some rows have no price.
import server/scenarios { CommandResult, run_command, write_file }
import ./machine { on_empty_disk, refused }

const december = """
  date,close
  2023-12-21,100
  2023-12-22,102
  2023-12-26,97
  2023-12-27,99
  2023-12-28,103
  2023-12-29,104
  """

test "a holiday's row changes nothing" with scenarios {
  on_empty_disk(() => {
    write_file("market.csv", december)
    write_file(
      "fund.csv",
      """
        date,close
        2023-12-21,50
        2023-12-22,52
        2023-12-25,
        2023-12-26,47
        2023-12-27,49
        2023-12-28,52
        2023-12-29,53
        """,
    )
    stdout = """
      2023-12-21 to 2023-12-29: 6 dates that every file covers

      Ranked by worst decline, smoothest first
      Rank  Fund                Volatility  Beta  Worst decline
         1  fund                    95.20%  1.84          9.62%
            market (benchmark)      51.28%  1.00          4.90%

      Worst declines and recovery times
      Fund    Decline  Peak        Trough      Recovered   From trough  From peak
      fund      9.62%  2023-12-22  2023-12-26  2023-12-28       2 days     6 days
      market    4.90%  2023-12-22  2023-12-26  2023-12-28       2 days     6 days

      """
    expect run_command("-b market.csv fund.csv") == CommandResult { stdout }
  })
}

test "a date with no price is left out of the other files, and not of its own" with scenarios {
  on_empty_disk(() => {
    write_file("market.csv", december)
    write_file(
      "export.csv",
      """
        Date,Open,High,Low,Close,Adj Close,Volume
        2023-12-21,20,20,20,20.00,19.100000381469727,900
        2023-12-22,21,21,21,21.00,20.049999237060547,800
        2023-12-26,null,null,null,null,null,null
        2023-12-27,19,19,19,19.50,18.6200008392334,700
        2023-12-28,20,20,20,20.50,20.5,650
        2023-12-29,21,21,21,21.25,21.25,600
        """,
    )
    write_file(
      "steady.csv",
      """
        date,close
        2023-12-21,10
        2023-12-22,10.1
        2023-12-26,9.5
        2023-12-27,10
        2023-12-28,10.2
        2023-12-29,10.3
        """,
    )
    stdout = """
      2023-12-21 to 2023-12-29: 5 dates that every file covers
      Left out of market: 1 date that another file lacks
      Left out of steady: 1 date that another file lacks

      Ranked by worst decline, smoothest first
      Rank  Fund                Volatility  Beta  Worst decline
         1  steady                  16.93%  0.42          0.99%
         2  export                  79.82%  1.88          7.14%
            market (benchmark)      39.61%  1.00          2.94%

      Worst declines and recovery times
      Fund    Decline  Peak        Trough      Recovered   From trough  From peak
      steady    0.99%  2023-12-22  2023-12-27  2023-12-28        1 day     6 days
      export    7.14%  2023-12-22  2023-12-27  2023-12-29       2 days     7 days
      market    2.94%  2023-12-22  2023-12-27  2023-12-28        1 day     6 days

      """
    expect run_command("-b market.csv export.csv steady.csv") == CommandResult { stdout }
  })
}

test "a row with no price is never a peak, a trough, a recovery or an end for the limits"
    with scenarios {
  on_empty_disk(() => {
    write_file(
      "market.csv",
      """
        date,close
        2023-12-20,NULL
        2023-12-21,100
        2023-12-22,102
        2023-12-25,{" "}
        2023-12-26,97
        2023-12-27,99
        2023-12-28,103
        2023-12-29,104
        """,
    )
    write_file(
      "down.csv",
      """
        date,close
        2024-01-02,null
        2024-01-01,
        2023-12-29,
        2023-12-28,39
        2023-12-27,38
        2023-12-26,39.2
        2023-12-25,Null
        2023-12-22,39.5
        2023-12-21,39
        2023-12-20,""
        """,
    )
    write_file(
      "back.csv",
      """
        date,close
        2023-12-21,80
        2023-12-22,70
        2023-12-25,
        2023-12-26,
        2023-12-27,80
        2023-12-28,81
        2023-12-29,82
        """,
    )
    stdout = """
      2023-12-21 to 2023-12-28: 4 dates that every file covers
      Left out of market: 2 dates that another file lacks
      Left out of down: 1 date that another file lacks
      Left out of back: 1 date that another file lacks

      Ranked by worst decline, smoothest first
      Rank  Fund                Volatility   Beta  Worst decline
         1  down                    42.41%   0.94          3.80%
         2  back                   167.58%  -2.53         12.50%
            market (benchmark)      44.91%   1.00          2.94%

      Worst declines and recovery times
      Fund    Decline  Peak        Trough      Recovered   From trough  From peak
      down      3.80%  2023-12-22  2023-12-27  not yet         1+ days    6+ days
      back     12.50%  2023-12-21  2023-12-22  2023-12-27       5 days     6 days
      market    2.94%  2023-12-22  2023-12-27  2023-12-28        1 day     6 days

      The club's limits
      down  UNCHECKED: recovery needs prices after 2023-12-28, when it was still down
      back  BROKE the decline limit of 10%: 12.50% from 2023-12-21 to 2023-12-22

      """
    expect run_command("-b market.csv --max-decline 10 --max-recovery 7 down.csv back.csv")
      == CommandResult { stdout, exit_code: 1 }
  })
}

test "for a total return, the adjusted close decides whether a row has a price" with scenarios {
  on_empty_disk(() => {
    write_file("market.csv", december)
    write_file(
      "fund.csv",
      """
        Date,Close,Adj Close
        2023-12-21,30,29
        2023-12-22,null,30
        2023-12-26,,null
        2023-12-27,28,27
        2023-12-28,29,29
        2023-12-29,31,31
        """,
    )
    stdout = """
      2023-12-21 to 2023-12-29: 5 dates that every file covers
      Left out of market: 1 date that another file lacks
      Dividends are reinvested
      Price only for market: its file gives no dividends

      Ranked by worst decline, smoothest first
      Rank  Fund                Volatility  Beta  Worst decline  Return  Per year
         1  fund                   110.15%  2.52         10.00%   6.90%       n/a
            market (benchmark)      39.61%  1.00          2.94%   4.00%       n/a

      Worst declines and recovery times
      Fund    Decline  Peak        Trough      Recovered   From trough  From peak
      fund     10.00%  2023-12-22  2023-12-27  2023-12-29       2 days     7 days
      market    2.94%  2023-12-22  2023-12-27  2023-12-28        1 day     6 days

      """
    expect run_command("--total-return -b market.csv fund.csv") == CommandResult { stdout }
  })
}

test "a split or a dividend on a row with no price is neither a loss nor a gain" with scenarios {
  on_empty_disk(() => {
    flat = """
      date,close,split,dividend
      2023-12-21,100,,
      2023-12-22,,2:1,
      2023-12-26,50,,
      2023-12-27,null,null,2
      2023-12-28,,,1
      2023-12-29,23,2:1,0.5
      """
    write_file("market.csv", december)
    write_file("flat.csv", flat)
    command = "-b market.csv --max-decline 0 flat.csv"
    outcome = run_command("--total-return {command}")
    expect outcome.exit_code == 0
    expect outcome.stdout.contains("flat                     0.00%  0.00           none   0.00%")
    expect run_command(command).stdout.ends_with("0%: 8.00% from 2023-12-26 to 2023-12-29\n")

    write_file("flat.csv", flat.replace("23,2:1", "23,3:1"))
    expect run_command("--total-return {command}") == refused(
      "flat.csv: 2023-12-28 has no price, and its split or dividend can't be combined exactly with "
        + "those up to the next price. Declare it on a row that has a price"
    )
  })
}

test "rows with no price don't excuse a bad file" with scenarios {
  (rows, message) = each(
    (
      "21,50 22, 25,null 26,N/A 27,49 28,51",
      "line 5: the close must be a number above 0 and at most 90000000, once it's rounded to 8 "
        + "decimal places",
    ),
    ("21,50 22,52 32,null 26,47", "line 4: the date must be a real one, written as 2020-12-31"),
    ("21,50 22,52 26,null 26,47 27,49", "there's more than one price for 2023-12-26"),
    ("21,null 22,", "there are no prices"),
  )

  on_empty_disk(() => {
    write_file("market.csv", december)
    write_file("fund.csv", "date,close\n" + rows.words().map(row => "2023-12-{row}\n").join(""))
    expect run_command("-b market.csv fund.csv") == refused("fund.csv: {message}")
  })
}

const march = """
  date,close
  2021-03-01,100
  2021-03-02,101
  2021-03-03,99
  2021-03-04,100.5
  2021-03-05,102
  2021-03-08,101
  2021-03-09,103
  2021-03-10,104
  """

const carried = """
  date,close,split,dividend
  2021-03-01,100,,
  2021-03-02,,2:1,
  2021-03-03,50,,
  2021-03-04,null,null,2
  2021-03-05,,,1
  2021-03-08,23,2:1,0.5
  2021-03-09,24,,
  2021-03-10,25,,
  """

test "what's carried to the next price counts in the tables and for the limits" with scenarios {
  on_empty_disk(() => {
    write_file("market.csv", march)
    write_file("carried.csv", carried)
    write_file(
      "paying.csv",
      """
        date,close,split,dividend
        2021-03-01,40,,
        2021-03-02,41,,
        2021-03-03,38,,1
        2021-03-04,39,,
        2021-03-05,38.5,,
        2021-03-08,39.5,,0.2
        """,
    )
    stdout = """
      2021-03-01 to 2021-03-08: 3 dates that every file covers
      Left out of market: 5 dates that another file lacks
      Left out of carried: 2 dates that another file lacks
      Left out of paying: 3 dates that another file lacks
      Dividends are reinvested
      Price only for market: its file gives no dividends

      Ranked by worst decline, smoothest first
      Rank  Fund                Volatility  Beta  Worst decline  Return  Per year
         1  carried                  0.00%  0.00           none   0.00%       n/a
         2  paying                  50.37%  2.31          2.50%   1.86%       n/a
            market (benchmark)      21.82%  1.00          1.00%   1.00%       n/a

      Worst declines and recovery times
      Fund     Decline  Peak        Trough      Recovered   From trough  From peak
      carried     none
      paying     2.50%  2021-03-01  2021-03-03  2021-03-08       5 days     7 days
      market     1.00%  2021-03-01  2021-03-03  2021-03-08       5 days     7 days

      The club's limits
      carried  within the limits
      paying   BROKE the decline limit of 0%: 4.88% from 2021-03-02 to 2021-03-03
      paying   UNCHECKED: recovery needs prices after 2021-03-08, when it was still down

      """
    command = "-b market.csv --total-return --max-decline 0 --max-recovery 8 carried.csv paying.csv"
    expect run_command(command) == CommandResult { stdout, exit_code: 1 }
  })
}

test "the last date that can't be carried exactly is the one named" with scenarios {
  on_empty_disk(() => {
    write_file("market.csv", march)
    write_file("carried.csv", carried.replace("23,2:1", "23,3:1"))
    expect run_command("-b market.csv --total-return carried.csv") == refused(
      "carried.csv: 2021-03-05 has no price, and its split or dividend can't be combined exactly "
        + "with those up to the next price. Declare it on a row that has a price"
    )
  })
}
