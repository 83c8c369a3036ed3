// Runs that are refused, and which reason they give. Those for a bad dividend, a bad long close or
// a bad row with no price are with their subjects.
import server/scenarios { run_command, write_file }
import ./machine { bold, calm, expect_refusal, market, refused, with_files }

test "bad input gets a reason and no report" with scenarios {
  with_files([market, bold, calm], () => {
    write_file("bad.csv", "date,close,split\n2024-01-01,1,2\n")
    write_file("latin.csv", concat(["date,close,note\n2024-01-01,1,caf", [u8(0xe9)]]))
    expect run_command("-b market.csv latin.csv") == refused("latin.csv: it isn't UTF-8 text")
    expect run_command("-b market.csv gone.csv") == refused("gone.csv: no such file or folder")
    expect run_command("-b market.csv bold.csv bad.csv")
      == refused("bad.csv: line 2: the split must be empty or NEW:OLD, as in 2:1")
    expect run_command("-b calm.csv bold.csv -p .. -p ..2024-01-01") == refused(
      "the files share fewer than two dates in ..2024-01-01. bold starts on 2024-01-01, "
        + "and calm ends on 2024-01-29"
    )
    expect run_command(
      each("bold.csv", "-b market.csv", "-b market.csv bold.csv -p 2024")
    ).exit_code == 2
  })
}

test "ditto marks are refused, and don't swallow a row" with scenarios {
  text = "date,close,note\n2020-01-01,100,\"\n2020-01-02,50,\"\n2020-01-03,101,\n"
  expect_refusal(
    text,
    "line 2: a cell holds a line break. Look for a stray quote, such as a ditto mark",
    basis: each("", "--total-return "),
  )
}

test "of several bad files among many, the first is named" with scenarios {
  with_files([market, bold, calm], () => {
    write_file("bad.csv", "date,close\n2024-02-30,1\n")
    good = "bold.csv calm.csv ".repeat(each(1, 2, 20))
    expect run_command("-b market.csv {good}bad.csv gone.csv {good}gone.csv")
      == refused("bad.csv: line 2: the date must be a real one, written as 2020-12-31")
  })
}
