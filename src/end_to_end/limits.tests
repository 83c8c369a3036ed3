// The verdicts on the club's limits, and the exit codes that go with them.
import server/scenarios { CommandResult, run_command, write_file }
import ./machine { bold, calm, market, on_empty_disk, with_files, write_monthly }

test "each broken limit is named, and the exit code is 1" with scenarios {
  with_files([market, bold, calm], () => {
    club = "--max-volatility 50 --max-beta 1.9999 --max-decline 19.99 --max-recovery 20"
    outcome = run_command("-b market.csv bold.csv calm.csv {club}")
    expect outcome.exit_code == 1
    expect outcome.stdout.cut_text("The club's limits\n").1 == """
      calm  BROKE the volatility limit of 50%: 289.58%
      calm  BROKE the decline limit of 19.99%: 90.40% from 2023-12-25 to 2024-01-22
      calm  BROKE the recovery limit of 20 days: 35+ days from 2023-12-25, and still down
      bold  BROKE the volatility limit of 50%: 186.51%
      bold  BROKE the beta limit of 1.9999: 2.00
      bold  BROKE the decline limit of 19.99%: 20.00% from 2024-01-08 to 2024-01-15
      bold  BROKE the recovery limit of 20 days: 21 days from 2024-01-08 to 2024-01-29

      """
  })
}

test "the limits apply in every period, and not to the benchmark" with scenarios {
  with_files([market, bold, calm], () => {
    outcome = run_command("-b market.csv calm.csv --max-decline 4 -p 2024-01-01..")
    expect outcome.exit_code == 0
    expect outcome.stdout.ends_with("calm  within the limits\n")
    expect run_command("-b market.csv bold.csv --max-decline 4 -p .. -p 2024-01-15..").exit_code
      == 1
  })
}

test "the limits run to an end that's named, and to the fund's own otherwise" with scenarios {
  with_files([market, calm], () => {
    write_file("late.csv", market.text + "\n2024-02-05,10\n")
    command = "-b market.csv calm.csv late.csv --max-decline 50"
    early = "calm  BROKE the decline limit of 50%: 90.40% from 2023-12-25 to 2024-01-22\n"
    late = "late  BROKE the decline limit of 50%: 91.58% from 2024-01-29 to 2024-02-05\n"
    both = each("", " -p 2023-12-25..", " -p ..2024-02-05")
    expect run_command(command + both).stdout.ends_with(early + late)
    expect run_command("{command} -p 2023-12-25..2024-02-04").stdout
      .ends_with(early + "late  within the limits\n")
    expect run_command("{command} -p 2023-12-26..2024-02-05").stdout
      .ends_with("calm  within the limits\n" + late)
    expect run_command("{command} -p 2024-01-01..2024-01-29").exit_code == 0
  })
}

test "an out-of-date benchmark doesn't cut a recovery short, but a named end does" with scenarios {
  on_empty_disk(() => {
    write_monthly("market.csv", "100 102 99")
    write_monthly("slow.csv", "40 44 42 43 44 45")
    stdout = """
      2020-02-28 to 2020-03-31: 2 dates that every file covers
      Left out of slow: 3 dates that another file lacks

      Ranked by worst decline, smoothest first
      Rank  Fund                Volatility  Beta  Worst decline
         1  slow                       n/a   n/a          4.55%
            market (benchmark)         n/a   n/a          2.94%

      Worst declines and recovery times
      Fund    Decline  Peak        Trough      Recovered  From trough  From peak
      slow      4.55%  2020-02-28  2020-03-31  not yet        0+ days   32+ days
      market    2.94%  2020-02-28  2020-03-31  not yet        0+ days   32+ days

      The club's limits
      slow  BROKE the recovery limit of 60 days: 91 days from 2020-02-28 to 2020-05-29


      2020-01-31 to 2020-03-31: 3 dates that every file covers

      Ranked by worst decline, smoothest first
      Rank  Fund                Volatility  Beta  Worst decline
         1  slow                    35.89%  2.94          4.55%
            market (benchmark)      12.19%  1.00          2.94%

      Worst declines and recovery times
      Fund    Decline  Peak        Trough      Recovered  From trough  From peak
      slow      4.55%  2020-02-28  2020-03-31  not yet        0+ days   32+ days
      market    2.94%  2020-02-28  2020-03-31  not yet        0+ days   32+ days

      The club's limits
      slow  within the limits

      """
    expect run_command("-b market.csv -p 2020-02-01.. -p ..2020-03-31 --max-recovery 60 slow.csv")
      == CommandResult { stdout, exit_code: 1 }
  })
}

test "a fund that stops while down is unchecked once the benchmark reaches its deadline"
    with scenarios {
  on_empty_disk(() => {
    write_file(
      "market.csv",
      """
        date,close
        2020-01-06,100
        2020-01-07,101
        2020-01-08,100.5
        2020-01-09,102
        2020-01-10,103
        2020-01-13,102
        2020-01-14,104
        """,
    )
    write_file(
      "suspended.csv",
      """
        date,close
        2020-01-06,100
        2020-01-07,90
        2020-01-08,null
        2020-01-09,null
        2020-01-10,null
        2020-01-13,null
        2020-01-14,null
        """,
    )
    write_file(
      "slow.csv",
      """
        date,close
        2020-01-06,80
        2020-01-07,78
        2020-01-08,79
        2020-01-09,77
        2020-01-10,78
        """,
    )
    write_file("closed.csv", "date,close\n2020-01-06,50\n2020-01-07,52\n2020-01-08,49\n")
    write_file("high.csv", "date,close\n2020-01-06,20\n2020-01-07,21\n")
    stdout = """
      2020-01-06 to 2020-01-07: 2 dates that every file covers
      Left out of market: 2 dates that another file lacks
      Left out of closed: 1 date that another file lacks
      Left out of slow: 2 dates that another file lacks

      Ranked by worst decline, smoothest first
      Rank  Fund                Volatility  Beta  Worst decline
         1  closed                     n/a   n/a           none
         1  high                       n/a   n/a           none
         3  slow                       n/a   n/a          2.50%
         4  suspended                  n/a   n/a         10.00%
            market (benchmark)         n/a   n/a           none

      Worst declines and recovery times
      Fund       Decline  Peak        Trough      Recovered  From trough  From peak
      closed        none
      high          none
      slow         2.50%  2020-01-06  2020-01-07  not yet        0+ days    1+ days
      suspended   10.00%  2020-01-06  2020-01-07  not yet        0+ days    1+ days
      market        none

      The club's limits
      closed     within the limits
      high       within the limits
      slow       within the limits
      suspended  within the limits


      2020-01-06 to 2020-01-07: 2 dates that every file covers
      Left out of market: 3 dates that another file lacks
      Left out of closed: 1 date that another file lacks
      Left out of slow: 3 dates that another file lacks

      Ranked by worst decline, smoothest first
      Rank  Fund                Volatility  Beta  Worst decline
         1  closed                     n/a   n/a           none
         1  high                       n/a   n/a           none
         3  slow                       n/a   n/a          2.50%
         4  suspended                  n/a   n/a         10.00%
            market (benchmark)         n/a   n/a           none

      Worst declines and recovery times
      Fund       Decline  Peak        Trough      Recovered  From trough  From peak
      closed        none
      high          none
      slow         2.50%  2020-01-06  2020-01-07  not yet        0+ days    1+ days
      suspended   10.00%  2020-01-06  2020-01-07  not yet        0+ days    1+ days
      market        none

      The club's limits
      closed     within the limits
      high       within the limits
      slow       BROKE the recovery limit of 4 days: 4+ days from 2020-01-06, and still down
      suspended  UNCHECKED: recovery needs prices after 2020-01-07, when it was still down


      2020-01-06 to 2020-01-07: 2 dates that every file covers
      Left out of market: 5 dates that another file lacks
      Left out of closed: 1 date that another file lacks
      Left out of slow: 3 dates that another file lacks

      Ranked by worst decline, smoothest first
      Rank  Fund                Volatility  Beta  Worst decline
         1  closed                     n/a   n/a           none
         1  high                       n/a   n/a           none
         3  slow                       n/a   n/a          2.50%
         4  suspended                  n/a   n/a         10.00%
            market (benchmark)         n/a   n/a           none

      Worst declines and recovery times
      Fund       Decline  Peak        Trough      Recovered  From trough  From peak
      closed        none
      high          none
      slow         2.50%  2020-01-06  2020-01-07  not yet        0+ days    1+ days
      suspended   10.00%  2020-01-06  2020-01-07  not yet        0+ days    1+ days
      market        none

      The club's limits
      closed     UNCHECKED: recovery needs prices after 2020-01-08, when it was still down
      high       within the limits
      slow       BROKE the recovery limit of 4 days: 4+ days from 2020-01-06, and still down
      suspended  UNCHECKED: recovery needs prices after 2020-01-07, when it was still down

      """
    periods = "-p ..2020-01-09 -p 2020-01-06..2020-01-12 -p 2020-01-06.."
    command = "-b market.csv --max-recovery 4 {periods} suspended.csv"
    expect run_command("{command} closed.csv high.csv slow.csv")
      == CommandResult { stdout, exit_code: 1 }
    expect run_command(command).exit_code == 1
  })
}

test "a limit that can't be checked is said to be so" with scenarios {
  with_files([market, calm], () => {
    outcome = run_command("-b market.csv calm.csv --max-volatility 90 -p 2024-01-01..2024-01-08")
    expect outcome.exit_code == 1
    expect outcome.stdout.ends_with("calm  UNCHECKED: volatility needs three dates\n")
  })
}
