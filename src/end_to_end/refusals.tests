// Runs that are refused, and which reason they give. Those for a bad dividend, a bad long close or
// a bad row with no price are with their subjects.
import time { Date }
import server/scenarios { run_command, write_file }
import ./machine { bold, calm, expect_refusal, market, on_empty_disk, refused, with_files }

test "bad input gets a reason and no report" with scenarios {
  with_files([market, bold, calm], () => {
    write_file("bad.csv", "date,close,split\n2024-01-01,1,2\n")
    write_file("latin.csv", concat(["date,close,note\n2024-01-01,1,caf", [u8(0xe9)]]))
    expect run_command("-b market.csv latin.csv") == refused("latin.csv: it isn't UTF-8 text")
    expect run_command("-b market.csv gone.csv") == refused("gone.csv: no such file or folder")
    expect run_command("-b market.csv bold.csv bad.csv")
      == refused("bad.csv: line 2: the split must be empty or NEW:OLD, as in 2:1")
    expect run_command("-b calm.csv bold.csv -p .. -p ..2024-01-01") == refused(
      "the files share fewer than two dates in ..2024-01-01. bold starts on 2024-01-01, "
        + "and calm ends on 2024-01-29"
    )
    expect run_command(
      each("bold.csv", "-b market.csv", "-b market.csv bold.csv -p 2024")
    ).exit_code == 2
  })
}

test "ditto marks are refused, and don't swallow a row" with scenarios {
  text = "date,close,note\n2020-01-01,100,\"\n2020-01-02,50,\"\n2020-01-03,101,\n"
  expect_refusal(
    text,
    "line 2: a cell holds a line break. Look for a stray quote, such as a ditto mark",
    basis: each("", "--total-return "),
  )
}

test "of several bad files among many, the first is named" with scenarios {
  with_files([market, bold, calm], () => {
    write_file("bad.csv", "date,close\n2024-02-30,1\n")
    good = "bold.csv calm.csv ".repeat(each(1, 2, 20))
    expect run_command("-b market.csv {good}bad.csv gone.csv {good}gone.csv")
      == refused("bad.csv: line 2: the date must be a real one, written as 2020-12-31")
  })
}

// For forty days, each of its shares becomes four billion.
fn exploding() -> Text {
  start = Date.parse("2021-01-01") else panic("it's a real date")
  rows = List.filled_by(45, row => {
    split = if 1 <= row <= 40 { "4000000000:1" } else { "" }
    "{Date.from_day_number(start.day_number() + row)},1,{split}\n"
  })

  "date,close,split\n" + rows.join("")
}

// Those forty days are between its first two dates.
const sparse = """
  date,close
  2021-01-01,10
  2021-02-10,11
  2021-02-11,12
  2021-02-12,11
  2021-02-13,13
  2021-02-14,12
  """

test "a benchmark whose returns overflow on the beta limit's dates is named" with scenarios {
  on_empty_disk(() => {
    write_file("market.csv", exploding())
    write_file("fund.csv", sparse)
    write_file("late.csv", "date,close\n2021-02-11,5\n2021-02-12,6\n2021-02-13,7\n2021-02-14,8\n")
    expect run_command("-b market.csv --max-beta 2 fund.csv late.csv")
      == refused("market: its returns are too large to measure")
  })
}

test "the first period that can't be reported on gives the reason" with scenarios {
  on_empty_disk(() => {
    write_file("market.csv", sparse)
    write_file("fund.csv", exploding())
    expect run_command("-b market.csv -p 2021-02-11.. -p .. -p 2022-01-01.. fund.csv")
      == refused("fund: its returns are too large to measure")
    expect run_command("-b market.csv -p 2021-02-11.. -p 2022-01-01.. -p .. fund.csv") == refused(
      "the files share fewer than two dates in 2022-01-01... market starts on 2021-01-01, "
        + "and market ends on 2021-02-14"
    )
  })
}
