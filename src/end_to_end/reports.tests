// What a report has in it, and how it names the funds.
import server/scenarios { CommandResult, run_command, start_command, write_file }
import ./machine { bold, calm, market, on_empty_disk, with_files }

test "a whole report" with scenarios {
  with_files([market, bold, calm], () => {
    expected = """
      2024-01-01 to 2024-01-29: 5 dates that every file covers
      Left out of calm: 1 date that another file lacks

      Ranked by worst decline, smoothest first
      Rank  Fund                Volatility  Beta  Worst decline
         1  calm                    17.51%  0.04          4.00%
         2  bold                   186.51%  2.00         20.00%
            market (benchmark)      93.25%  1.00         10.00%

      Worst declines and recovery times
      Fund    Decline  Peak        Trough      Recovered   From trough  From peak
      calm      4.00%  2024-01-01  2024-01-22  not yet         7+ days   28+ days
      bold     20.00%  2024-01-08  2024-01-15  2024-01-29      14 days    21 days
      market   10.00%  2024-01-08  2024-01-15  2024-01-29      14 days    21 days

      """
    expect run_command("-b market.csv bold.csv calm.csv") == CommandResult { stdout: expected }
  })
}

test "each period gets its own report" with scenarios {
  with_files([market, bold], () => {
    early = run_command("-b market.csv bold.csv -p ..2024-01-10").stdout
    late = run_command("-b market.csv bold.csv -p 2024-01-02..").stdout
    expect early.starts_with("2024-01-01 to 2024-01-08: 2 dates")
    expect early.contains("   1  bold                       n/a   n/a           none\n")
    expect late.starts_with("2024-01-08 to 2024-01-29: 4 dates")
    expect run_command("-b market.csv bold.csv -p ..2024-01-10 -p 2024-01-02..").stdout
      == "{early}\n\n{late}"
  })
}

test "a fund's next worst declines follow its worst" with scenarios {
  on_empty_disk(() => {
    write_file("saw.csv", "date,close\n2024-01-01,10\n2024-01-02,9\n2024-01-03,10\n2024-01-04,5\n")
    worst = "saw    50.00%  2024-01-03  2024-01-04  not yet         0+ days    1+ days\n"
    next = "       10.00%  2024-01-01  2024-01-02  2024-01-03        1 day     2 days\n"
    expect run_command("-b saw.csv saw.csv").stdout.ends_with(worst + next)
    expect not run_command("-b saw.csv saw.csv -n 1").stdout.contains("10.00%")
  })
}

test "files with the same name go by their paths" with scenarios {
  with_files([market, bold], () => {
    write_file("bold", calm.text)
    expect run_command("-b market.csv bold.csv bold").stdout.contains("2  bold.csv ")
  })
}

test "a reader that goes away ends the tool with 141" with scenarios {
  with_files([market, bold], () => {
    process = start_command("-b market.csv bold.csv")
    process.close_output()
    expect process.wait_for_exit(1m) == 141
  })
}
