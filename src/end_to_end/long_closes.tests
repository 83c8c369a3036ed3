// Reports for files whose closes have more than 8 decimal places.
import server/scenarios { CommandResult, run_command, write_file }
import ./machine { on_empty_disk, refused, write_monthly }

test "long closes are rounded, whatever splits another file has" with scenarios {
  on_empty_disk(() => {
    write_file(
      "market.csv",
      """
        date,close,split
        2020-01-31,100.12999725341797,
        2020-02-28,102.41000366210938,
        2020-03-31,99.05000305175781,
        2020-04-30,103.0,
        """,
    )
    write_file(
      "export.csv",
      """
        Date,Open,Close,Volume
        2020-01-31,24.9,25.309999465942383,1200
        2020-02-28,25.4,26.1200008392334,900
        2020-03-31,26.0,22.079999923706055,4100
        2020-04-30,22.3,26.1200008392334,800
        """,
    )
    write_file(
      "halved.csv",
      """
        date,close,split
        2020-01-31,60,
        2020-02-28,30,2:1
        2020-03-31,29.4,
        2020-04-30,31,
        """,
    )
    stdout = """
      2020-01-31 to 2020-04-30: 4 dates that every file covers

      Ranked by worst decline, smoothest first
      Rank  Fund                Volatility  Beta  Worst decline
         1  halved                  13.44%  0.86          2.00%
         2  export                  59.02%  4.33         15.47%
            market (benchmark)      13.26%  1.00          3.28%

      Worst declines and recovery times
      Fund    Decline  Peak        Trough      Recovered   From trough  From peak
      halved    2.00%  2020-02-28  2020-03-31  2020-04-30      30 days    62 days
      export   15.47%  2020-02-28  2020-03-31  2020-04-30      30 days    62 days
      market    3.28%  2020-02-28  2020-03-31  2020-04-30      30 days    62 days

      """
    expect run_command("-b market.csv export.csv halved.csv") == CommandResult { stdout }
  })
}

test "the rounded close is the price, for ranks, recoveries and limits" with scenarios {
  on_empty_disk(() => {
    write_monthly("market.csv", "100 90 95")
    write_monthly("a.csv", "100 74.999999995 99.999999995")
    write_monthly("b.csv", "100.000000005 75 100")
    write_monthly("c.csv", "100.00000000499999999999 7.50000000049e1 100")
    stdout = """
      2020-01-31 to 2020-03-31: 3 dates that every file covers

      Ranked by worst decline, smoothest first
      Rank  Fund                Volatility  Beta  Worst decline
         1  a                      143.93%  3.75         25.00%
         1  c                      143.93%  3.75         25.00%
         3  b                      143.93%  3.75         25.00%
            market (benchmark)      38.38%  1.00         10.00%

      Worst declines and recovery times
      Fund    Decline  Peak        Trough      Recovered   From trough  From peak
      a        25.00%  2020-01-31  2020-02-28  2020-03-31      32 days    60 days
      c        25.00%  2020-01-31  2020-02-28  2020-03-31      32 days    60 days
      b        25.00%  2020-01-31  2020-02-28  not yet        32+ days   60+ days
      market   10.00%  2020-01-31  2020-02-28  not yet        32+ days   60+ days

      The club's limits
      a  within the limits
      c  within the limits
      b  BROKE the decline limit of 25%: just over from 2020-01-31 to 2020-02-28

      """
    expect run_command("-b market.csv --max-decline 25 a.csv b.csv c.csv")
      == CommandResult { stdout, exit_code: 1 }
  })
}

test "a long close is refused beside a split, or if it rounds to 0" with scenarios {
  on_empty_disk(() => {
    write_monthly("market.csv", "100 90 95")
    write_file(
      "fund.csv",
      """
        date,close,split
        2020-01-31,1.000000004,
        2020-02-28,0.500000002,2:1
        2020-03-31,0.51,
        """,
    )
    expect run_command("-b market.csv fund.csv") == refused(
      "fund.csv: line 2: the close has more than 8 decimal places, and can't be rounded because "
        + "the file declares a split"
    )

    write_monthly("fund.csv", "0.000000005 0.00000002 0.0000000049")
    expect run_command("-b market.csv fund.csv") == refused(
      "fund.csv: line 4: the close must be a number above 0 and at most 90000000, once it's "
        + "rounded to 8 decimal places"
    )
  })
}

test "a later split on a row with no price refuses the first long close" with scenarios {
  on_empty_disk(() => {
    write_file(
      "market.csv",
      """
        date,close
        2021-03-01,100
        2021-03-02,101
        2021-03-03,99
        2021-03-04,100.5
        2021-03-05,102
        2021-03-08,101
        2021-03-09,103
        2021-03-10,104
        """,
    )
    write_file(
      "fund.csv",
      """
        date,close,split
        2021-03-01,20,
        2021-03-02,20.1000000000,
        2021-03-03,20.300000001,
        2021-03-04,20.400000002,
        2021-03-05,null,2:1
        2021-03-08,10.3,
        """,
    )
    expect run_command("-b market.csv fund.csv") == refused(
      "fund.csv: line 4: the close has more than 8 decimal places, and can't be rounded because "
        + "the file declares a split"
    )
  })
}
