// Lays out a comparison as text for a terminal.
import printf
import time { Date }
import unicode { Align }
import ./comparison { Comparison, Standing }
import ./episodes { Day, Episode }
import ./limits { Finding, Limits }
import ./risk { Risk }

pub fn text(compared: Comparison, period: Size) -> Text {
  standings = compared.standings(period)
  var sections: List<Text> = [
    heading(compared, period),
    ranking(compared, period, standings),
    declines(compared, period, standings),
  ]
  if compared.request.club_limits != Limits {} {
    sections.push(verdicts(compared, period, standings))
  }

  sections.join("\n")
}

fn heading(compared: Comparison, period: Size) -> Text {
  span = compared.spans[period]
  var lines = "{span.first} to {span.last}: "
  lines.add("{span.rows.size().with_commas()} dates that every file covers\n")
  for entry in compared.entries {
    unused = entry.outcomes[period].left_out
    if unused == 0 { continue }
    name = printf.replace_control_chars(entry.name)
    lines.add("Left out of {name}: {unused.with_noun("date")} that another file lacks\n")
  }

  lines
}

fn ranking(compared: Comparison, period: Size, standings: [Standing]) -> Text {
  var rows: List<List<Text>> = [["Rank", "Fund", "Volatility", "Beta", "Worst decline"]]
  for standing in standings {
    entry = compared.entries[standing.fund]
    rows.push(ranking_row("{standing.rank}", entry.name, entry.outcomes[period].risk))
  }

  benchmark = compared.entries[0]
  rows.push(ranking_row("", "{benchmark.name} (benchmark)", benchmark.outcomes[period].risk))
  section("Ranked by {compared.request.ranked_by.title}, smoothest first", rows, [
    :right,
    :left,
    :right,
    :right,
    :right,
  ])
}

fn ranking_row(rank: Str, name: Str, fund: Risk) -> List<Text> {
  volatility = fund.volatility.map(percent) else "n/a"
  beta = fund.beta.map(two_places) else "n/a"
  [
    rank,
    name,
    volatility,
    beta,
    fund.declines.first().map(worst => percent(worst.loss.percent())) else "none",
  ]
}

fn declines(compared: Comparison, period: Size, standings: [Standing]) -> Text {
  var rows: List<List<Text>> = [
    ["Fund", "Decline", "Peak", "Trough", "Recovered", "From trough", "From peak"],
  ]
  for fund in standings.map(standing => standing.fund) + [0] {
    entry = compared.entries[fund]
    found = entry.outcomes[period].risk.declines
    if found.is_empty() { rows.push([entry.name, "none"]) }
    for at, decline in found {
      rows.push(decline_row(if at == 0 { entry.name } else { "" }, decline))
    }
  }

  section("Worst declines and recovery times", rows, [
    :left,
    :right,
    :left,
    :left,
    :left,
    :right,
    :right,
  ])
}

fn decline_row(name: Str, decline: Episode) -> List<Text> {
  [
    name,
    percent(decline.loss.percent()),
    date(decline.peak),
    date(decline.trough),
    if decline.has_recovered { date(decline.last) } else { "not yet" },
    wait(decline.days_from_trough(), decline),
    wait(decline.days_from_peak(), decline),
  ]
}

fn wait(days: Int, decline: Episode) -> Text {
  if decline.has_recovered { days.with_noun("day") } else { "{days.with_commas()}+ days" }
}

fn verdicts(compared: Comparison, period: Size, standings: [Standing]) -> Text {
  var rows = List<List<Text>>()
  for standing in standings {
    entry = compared.entries[standing.fund]
    findings = compared.request.club_limits.check(entry.outcomes[period].risk)
    if findings.is_empty() { rows.push([entry.name, "within the limits"]) }
    for finding in findings { rows.push([entry.name, describe(finding)]) }
  }

  section("The club's limits", rows, [])
}

fn describe(finding: Finding) -> Text {
  match finding {
    :volatility(figure, limit) => "BROKE the volatility limit of {breach(F64(limit), figure, "%")}"
    :beta(figure, limit) => "BROKE the beta limit of {breach(F64(limit), figure, "")}"
    :decline(worst, limit) => {
      figures = breach(F64(limit), worst.loss.percent(), "%")
      "BROKE the decline limit of {figures} from {date(worst.peak)} to {date(worst.trough)}"
    }
    :recovery(longest, limit) => {
      days = wait(longest.days_from_peak(), longest)
      ending = if longest.has_recovered { " to {date(longest.last)}" } else { ", and still down" }
      "BROKE the recovery limit of {limit.with_noun("day")}: {days} from {date(longest.peak)}{ending}"
    }
    :no_volatility => "UNCHECKED: volatility needs three dates"
    :no_beta => "UNCHECKED: beta needs three dates, and a benchmark whose return varies"
  }
}

// Gives a limit and the figure that broke it, unless rounding would make that look within it.
fn breach(limit: F64, figure: F64, unit: Str) -> Text {
  shown = if figure.abs().round_to(2) > limit { "{two_places(figure)}{unit}" } else { "just over" }
  "{limit.without_exponent()}{unit}: {shown}"
}

fn section(title: Str, rows: [List<Text>], alignments: [Align]) -> Text {
  "{title}\n{unicode.format_table(rows, alignments)}"
}

// Rounding first keeps a tiny negative figure from printing as -0.00.
fn two_places(figure: F64) -> Text { figure.round_to(2).to_fixed(2) }

fn date(day: Day) -> Text { Date.from_day_number(day).text() }

fn percent(figure: F64) -> Text { "{two_places(figure)}%" }
