// Lays out a comparison as text for a terminal.
import printf
import unicode { Align }
import ./comparison { Comparison }
import ./episodes { Episode }
import ./limits { Finding, Limits }
import ./risk { Risk }

pub fn text(compared: Comparison) -> Text {
  var sections: List<Text> = [heading(compared), ranking(compared), declines(compared)]
  if compared.request.club_limits != Limits {} { sections.push(verdicts(compared)) }
  sections.join("\n")
}

fn heading(compared: Comparison) -> Text {
  var lines = "{compared.first} to {compared.last}: "
  lines.add("{compared.date_count.with_commas()} dates that every file covers\n")
  for unused in compared.left_out {
    name = printf.replace_control_chars(unused.name)
    lines.add("Left out of {name}: {unused.count.with_noun("date")} that another file lacks\n")
  }

  lines
}

fn ranking(compared: Comparison) -> Text {
  var rows: List<List<Text>> = [["Rank", "Fund", "Volatility", "Beta", "Worst decline"]]
  for standing in compared.standings {
    rows.push(ranking_row("{standing.rank}", standing.risk.name, standing.risk))
  }

  rows.push(ranking_row("", "{compared.benchmark.name} (benchmark)", compared.benchmark))
  section("Ranked by {compared.request.ranked_by.title}, smoothest first", rows, [
    :right,
    :left,
    :right,
    :right,
    :right,
  ])
}

fn ranking_row(rank: Str, name: Str, fund: Risk) -> List<Text> {
  volatility = fund.volatility.map(percent) else "n/a"
  beta = fund.beta.map(two_places) else "n/a"
  [
    rank,
    name,
    volatility,
    beta,
    fund.declines.worst.map(worst => percent(worst.loss.percent())) else "none",
  ]
}

fn declines(compared: Comparison) -> Text {
  var rows: List<List<Text>> = [
    ["Fund", "Decline", "Peak", "Trough", "Recovered", "From trough", "From peak"],
  ]
  for fund in compared.standings.map(standing => standing.risk) + [compared.benchmark] {
    match fund.declines.worst {
      some(worst) => rows.push(decline_row(fund.name, worst))
      none => rows.push([fund.name, "none"])
    }

    for decline in fund.declines.next_worst { rows.push(decline_row("", decline)) }
  }

  section("Worst declines and recovery times", rows, [
    :left,
    :right,
    :left,
    :left,
    :left,
    :right,
    :right,
  ])
}

fn decline_row(name: Str, decline: Episode) -> List<Text> {
  [
    name,
    percent(decline.loss.percent()),
    decline.peak.text(),
    decline.trough.text(),
    if decline.has_recovered { decline.last.text() } else { "not yet" },
    wait(decline.days_from_trough(), decline),
    wait(decline.days_from_peak(), decline),
  ]
}

fn wait(days: Int, decline: Episode) -> Text {
  if decline.has_recovered { days.with_noun("day") } else { "{days.with_commas()}+ days" }
}

fn verdicts(compared: Comparison) -> Text {
  var rows = List<List<Text>>()
  for standing in compared.standings {
    if standing.findings.is_empty() { rows.push([standing.risk.name, "within the limits"]) }
    for finding in standing.findings { rows.push([standing.risk.name, describe(finding)]) }
  }

  section("The club's limits", rows, [])
}

fn describe(finding: Finding) -> Text {
  match finding {
    :volatility(figure, limit) => "BROKE the volatility limit of {breach(F64(limit), figure, "%")}"
    :beta(figure, limit) => "BROKE the beta limit of {breach(F64(limit), figure, "")}"
    :decline(worst, limit) => {
      figures = breach(F64(limit), worst.loss.percent(), "%")
      "BROKE the decline limit of {figures} from {worst.peak} to {worst.trough}"
    }
    :recovery(longest, limit) => {
      days = wait(longest.days_from_peak(), longest)
      ending = if longest.has_recovered { " to {longest.last}" } else { ", and still down" }
      "BROKE the recovery limit of {limit.with_noun("day")}: {days} from {longest.peak}{ending}"
    }
    :no_volatility => "UNCHECKED: volatility needs three dates"
    :no_beta => "UNCHECKED: beta needs three dates, and a benchmark whose return varies"
  }
}

// Gives a limit and the figure that broke it, unless rounding would make that look within it.
fn breach(limit: F64, figure: F64, unit: Str) -> Text {
  shown = if figure.abs().round_to(2) > limit { "{two_places(figure)}{unit}" } else { "just over" }
  "{limit.without_exponent()}{unit}: {shown}"
}

fn section(title: Str, rows: [List<Text>], alignments: [Align]) -> Text {
  "{title}\n{unicode.format_table(rows, alignments)}"
}

// Rounding first keeps a tiny negative figure from printing as -0.00.
fn two_places(figure: F64) -> Text { figure.round_to(2).to_fixed(2) }

fn percent(figure: F64) -> Text { "{two_places(figure)}%" }
