// The tests in this folder run the real main on a simulated machine. This sets the machine up.
import server/scenarios { CommandResult, run_command, write_file }
import ../main

pub data TextFile { path: Text, text: Text }

pub fn with_files(files: [TextFile], scene: fn()) {
  on_disk = files.map(file => (file.path[..], file.text.bytes))
  scenarios.run(main.main, autostart: false, files: on_disk, scene)
}

pub fn on_empty_disk(scene: fn()) { with_files([], scene) }

pub const market = TextFile {
  path: "market.csv",
  text: """
    date,close
    2024-01-01,100
    2024-01-08,110
    2024-01-15,99
    2024-01-22,99
    2024-01-29,118.8
    """,
}

// This doubles each of the market's moves, and splits on the way down.
pub const bold = TextFile {
  path: "bold.csv",
  text: """
    date,close,split
    2024-01-01,300,
    2024-01-08,360,
    2024-01-15,96,3:1
    2024-01-22,96,
    2024-01-29,134.4,
    """,
}

// Its crash comes before the other files start.
pub const calm = TextFile {
  path: "calm.csv",
  text: """
    date,close
    2023-12-25,500
    2024-01-01,50
    2024-01-08,49
    2024-01-15,49.5
    2024-01-22,48
    2024-01-29,49
    """,
}

const month_ends: List<Text> = [
  "2020-01-31", "2020-02-28", "2020-03-31", "2020-04-30", "2020-05-29", "2020-06-30", "2020-07-31",
]

// Writes a file with one of these closes, which have spaces between them, for each date.
pub fn write_closes(path: Str, dates: [Text], closes: Str) {
  var text = "date,close\n"
  for at, close in closes.words().list() { text.add("{dates[at]},{close}\n") }
  write_file(path, text)
}

pub fn write_monthly(path: Str, closes: Str, first_month: Size = 0) {
  write_closes(path, month_ends[first_month..], closes)
}

pub fn refused(message: Str) -> CommandResult {
  CommandResult { exit_code: 2, stderr: "risk-report: {message}\n" }
}

// As a fund or as the benchmark, and even if the period has none of its rows.
pub fn expect_refusal(text: Str, reason: Str, basis: Str = "--total-return ") {
  files = each("-b market.csv fund.csv", "-b fund.csv market.csv")
  period = each("", " -p 2024-01-01..")
  on_empty_disk(() => {
    write_file("market.csv", "date,close\n2020-01-01,100\n2020-01-02,101\n2020-01-03,100.5\n")
    write_file("fund.csv", text)
    expect run_command("{basis}--max-decline 25 {files}{period}") == refused("fund.csv: {reason}")
  })
}
