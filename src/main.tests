// These tests run the real main on a simulated machine.
import server/scenarios { CommandResult, run_command, start_command, write_file }
import ./end_to_end/machine {
  bold, calm, expect_refusal, market, on_empty_disk, refused, with_files,
}

test "a whole report" with scenarios {
  with_files([market, bold, calm], () => {
    expected = """
      2024-01-01 to 2024-01-29: 5 dates that every file covers
      Left out of calm: 1 date that another file lacks

      Ranked by worst decline, smoothest first
      Rank  Fund                Volatility  Beta  Worst decline
         1  calm                    17.51%  0.04          4.00%
         2  bold                   186.51%  2.00         20.00%
            market (benchmark)      93.25%  1.00         10.00%

      Worst declines and recovery times
      Fund    Decline  Peak        Trough      Recovered   From trough  From peak
      calm      4.00%  2024-01-01  2024-01-22  not yet         7+ days   28+ days
      bold     20.00%  2024-01-08  2024-01-15  2024-01-29      14 days    21 days
      market   10.00%  2024-01-08  2024-01-15  2024-01-29      14 days    21 days

      """
    expect run_command("-b market.csv bold.csv calm.csv") == CommandResult { stdout: expected }
  })
}

test "each period gets its own report" with scenarios {
  with_files([market, bold], () => {
    early = run_command("-b market.csv bold.csv -p ..2024-01-10").stdout
    late = run_command("-b market.csv bold.csv -p 2024-01-02..").stdout
    expect early.starts_with("2024-01-01 to 2024-01-08: 2 dates")
    expect early.contains("   1  bold                       n/a   n/a           none\n")
    expect late.starts_with("2024-01-08 to 2024-01-29: 4 dates")
    expect run_command("-b market.csv bold.csv -p ..2024-01-10 -p 2024-01-02..").stdout
      == "{early}\n\n{late}"
  })
}

test "a fund's next worst declines follow its worst" with scenarios {
  on_empty_disk(() => {
    write_file("saw.csv", "date,close\n2024-01-01,10\n2024-01-02,9\n2024-01-03,10\n2024-01-04,5\n")
    worst = "saw    50.00%  2024-01-03  2024-01-04  not yet         0+ days    1+ days\n"
    next = "       10.00%  2024-01-01  2024-01-02  2024-01-03        1 day     2 days\n"
    expect run_command("-b saw.csv saw.csv").stdout.ends_with(worst + next)
    expect not run_command("-b saw.csv saw.csv -n 1").stdout.contains("10.00%")
  })
}

test "files with the same name go by their paths" with scenarios {
  with_files([market, bold], () => {
    write_file("bold", calm.text)
    expect run_command("-b market.csv bold.csv bold").stdout.contains("2  bold.csv ")
  })
}

test "bad input gets a reason and no report" with scenarios {
  with_files([market, bold, calm], () => {
    write_file("bad.csv", "date,close,split\n2024-01-01,1,2\n")
    write_file("latin.csv", concat(["date,close,note\n2024-01-01,1,caf", [u8(0xe9)]]))
    expect run_command("-b market.csv latin.csv") == refused("latin.csv: it isn't UTF-8 text")
    expect run_command("-b market.csv gone.csv") == refused("gone.csv: no such file or folder")
    expect run_command("-b market.csv bold.csv bad.csv")
      == refused("bad.csv: line 2: the split must be empty or NEW:OLD, as in 2:1")
    expect run_command("-b calm.csv bold.csv -p .. -p ..2024-01-01") == refused(
      "the files share fewer than two dates in ..2024-01-01. bold starts on 2024-01-01, "
        + "and calm ends on 2024-01-29"
    )
    expect run_command(
      each("bold.csv", "-b market.csv", "-b market.csv bold.csv -p 2024")
    ).exit_code == 2
  })
}

test "ditto marks are refused, and don't swallow a row" with scenarios {
  text = "date,close,note\n2020-01-01,100,\"\n2020-01-02,50,\"\n2020-01-03,101,\n"
  expect_refusal(
    text,
    "line 2: a cell holds a line break. Look for a stray quote, such as a ditto mark",
    basis: each("", "--total-return "),
  )
}

test "of several bad files among many, the first is named" with scenarios {
  with_files([market, bold, calm], () => {
    write_file("bad.csv", "date,close\n2024-02-30,1\n")
    good = "bold.csv calm.csv ".repeat(each(1, 2, 20))
    expect run_command("-b market.csv {good}bad.csv gone.csv {good}gone.csv")
      == refused("bad.csv: line 2: the date must be a real one, written as 2020-12-31")
  })
}

test "a reader that goes away ends the tool with 141" with scenarios {
  with_files([market, bold], () => {
    process = start_command("-b market.csv bold.csv")
    process.close_output()
    expect process.wait_for_exit(1m) == 141
  })
}
