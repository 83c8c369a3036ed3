// What a report has in it, and how it names the funds.
import server/scenarios { CommandResult, run_command, start_command, write_file }
import ./machine { bold, calm, market, on_empty_disk, with_files, write_closes }

test "a whole report" with scenarios {
  with_files([market, bold, calm], () => {
    expected = """
      2024-01-01 to 2024-01-29: 5 dates that every file covers
      Left out of calm: 1 date that another file lacks

      Ranked by worst decline, smoothest first
      Rank  Fund                Volatility  Beta  Worst decline
         1  calm                    17.51%  0.04          4.00%
         2  bold                   186.51%  2.00         20.00%
            market (benchmark)      93.25%  1.00         10.00%

      Worst declines and recovery times
      Fund    Decline  Peak        Trough      Recovered   From trough  From peak
      calm      4.00%  2024-01-01  2024-01-22  not yet         7+ days   28+ days
      bold     20.00%  2024-01-08  2024-01-15  2024-01-29      14 days    21 days
      market   10.00%  2024-01-08  2024-01-15  2024-01-29      14 days    21 days

      """
    expect run_command("-b market.csv bold.csv calm.csv") == CommandResult { stdout: expected }
  })
}

test "each period gets its own report" with scenarios {
  with_files([market, bold], () => {
    early = run_command("-b market.csv bold.csv -p ..2024-01-10").stdout
    late = run_command("-b market.csv bold.csv -p 2024-01-02..").stdout
    expect early.starts_with("2024-01-01 to 2024-01-08: 2 dates")
    expect early.contains("   1  bold                       n/a   n/a           none\n")
    expect late.starts_with("2024-01-08 to 2024-01-29: 4 dates")
    expect run_command("-b market.csv bold.csv -p ..2024-01-10 -p 2024-01-02..").stdout
      == "{early}\n\n{late}"
  })
}

test "a fund's next worst declines follow its worst" with scenarios {
  on_empty_disk(() => {
    write_file("saw.csv", "date,close\n2024-01-01,10\n2024-01-02,9\n2024-01-03,10\n2024-01-04,5\n")
    worst = "saw    50.00%  2024-01-03  2024-01-04  not yet         0+ days    1+ days\n"
    next = "       10.00%  2024-01-01  2024-01-02  2024-01-03        1 day     2 days\n"
    expect run_command("-b saw.csv saw.csv").stdout.ends_with(worst + next)
    expect not run_command("-b saw.csv saw.csv -n 1").stdout.contains("10.00%")
  })
}

test "files with the same name go by their paths" with scenarios {
  with_files([market, bold], () => {
    write_file("bold", calm.text)
    expect run_command("-b market.csv bold.csv bold").stdout.contains("2  bold.csv ")
  })
}

test "a reader that goes away ends the tool with 141" with scenarios {
  with_files([market, bold], () => {
    process = start_command("-b market.csv bold.csv")
    process.close_output()
    expect process.wait_for_exit(1m) == 141
  })
}

const month_ends_2021: List<Text> = [
  "2021-01-29", "2021-02-26", "2021-03-31", "2021-04-30", "2021-05-28", "2021-06-30", "2021-07-30",
]

fn write_2021(path: Str, closes: Str) { write_closes(path, month_ends_2021, closes) }

test "a ranking by volatility has ties, and tells two folders' files apart" with scenarios {
  on_empty_disk(() => {
    write_2021("market.csv", "100 103 99 102 97 101 106")
    write_2021("wild.csv", "20 23 22.5 26 25.7 29 33")
    write_2021("isa/index.csv", "50 51 49 50.5 48 51.5 52")
    write_2021("slide.csv", "30 29.5 29.1 28.5 28.1 27.6 27.2")
    write_2021("pension/index.csv", "150 153 147 151.5 144 154.5 156")
    stdout = """
      2021-01-29 to 2021-07-30: 7 dates that every file covers

      Ranked by volatility, smoothest first
      Rank  Fund                Volatility   Beta  Worst decline
         1  slide                    0.94%  -0.04          9.33%
         2  isa/index.csv           15.83%   0.92          5.88%
         2  pension/index.csv       15.83%   0.92          5.88%
         4  wild                    28.81%   1.85          2.17%
            market (benchmark)      14.90%   1.00          5.83%

      Worst declines and recovery times
      Fund               Decline  Peak        Trough      Recovered   From trough  From peak
      slide                9.33%  2021-01-29  2021-07-30  not yet         0+ days  182+ days
      isa/index.csv        5.88%  2021-02-26  2021-05-28  2021-06-30      33 days   124 days
      pension/index.csv    5.88%  2021-02-26  2021-05-28  2021-06-30      33 days   124 days
      wild                 2.17%  2021-02-26  2021-03-31  2021-04-30      30 days    63 days
      market               5.83%  2021-02-26  2021-05-28  2021-07-30      63 days   154 days

      """
    command =
      "-b market.csv --rank-by volatility -n 1 wild.csv isa/index.csv slide.csv pension/index.csv"
    expect run_command(command) == CommandResult { stdout }
  })
}

test "a ranking by beta goes by its size, as its limit does" with scenarios {
  on_empty_disk(() => {
    write_2021("market.csv", "100 110 99 108.9")
    write_2021("inverse.csv", "100 80 96 76.8")
    write_2021("geared.csv", "100 115 97.75 112.4125")
    write_2021("edge.csv", "100 115.02 97.743996 112.42514420")
    write_2021("hedge.csv", "100 97 99.91 96.9127")
    stdout = """
      2021-01-29 to 2021-04-30: 4 dates that every file covers

      Ranked by the size of beta, smoothest first
      Rank  Fund                Volatility   Beta  Worst decline
         1  hedge                   12.02%  -0.30          3.09%
         2  geared                  60.10%   1.50         15.00%
         3  edge                    60.18%   1.50         15.02%
         4  inverse                 80.14%  -2.00         23.20%
            market (benchmark)      40.07%   1.00         10.00%

      Worst declines and recovery times
      Fund     Decline  Peak        Trough      Recovered  From trough  From peak
      hedge      3.09%  2021-01-29  2021-04-30  not yet        0+ days   91+ days
      geared    15.00%  2021-02-26  2021-03-31  not yet       30+ days   63+ days
      edge      15.02%  2021-02-26  2021-03-31  not yet       30+ days   63+ days
      inverse   23.20%  2021-01-29  2021-04-30  not yet        0+ days   91+ days
      market    10.00%  2021-02-26  2021-03-31  not yet       30+ days   63+ days

      The club's limits
      hedge    within the limits
      geared   within the limits
      edge     BROKE the beta limit of 1.5: just over
      inverse  BROKE the beta limit of 1.5: -2.00

      """
    command =
      "-b market.csv --rank-by beta --max-beta 1.5 inverse.csv geared.csv edge.csv hedge.csv"
    expect run_command(command) == CommandResult { stdout, exit_code: 1 }
  })
}
