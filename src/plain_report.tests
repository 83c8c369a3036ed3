// The whole report, worked out a row at a time in exact fractions and laid out by the library.
import big
import printf
import time { Date }
import unicode
import ./history { Quote }
import ./plain { Dip, Fraction }

pub data File { name: Text, quotes: List<Quote>, gives_dividends: Bool = false }

// The limits are whole numbers. Each period is its first and last day, or none for an open end.
pub data Choices {
  periods: List<(Int?, Int?)>,
  is_total_return: Bool = false,
  rank_by: Text,
  decline_count: Int,
  max_volatility: Int?,
  max_beta: Int?,
  max_decline: Int?,
  max_recovery: Int?,
}

data Fall { kept: Fraction, peak: Int, trough: Int, last: Int, is_over: Bool }

data Figures {
  name: Text,
  gives_dividends: Bool,
  volatility: F64?,
  beta: F64?,
  falls: List<Fall>,  // the deepest first
  own_volatility: F64?,
  own_beta: F64?,  // on the dates that the benchmark has too
  own_falls: List<Fall>,
  own_last: Int,
  market_last: Int,  // the day of the benchmark's last price in the period
  unused: Int,
  growth: Fraction,  // from the first shared date to the last
  calendar_days: Int,
}

// The first file is the benchmark. Returns none if a period has fewer than two shared dates.
pub fn text(take files: List<File>, choices: Choices) -> Text? {
  for edit file in files {
    for edit quote in file.quotes {
      if not choices.is_total_return { quote.dividend = 0 }
    }
  }

  calendars = files.map(file => Set.of(file.quotes.map(quote => quote.day)))
  shared = calendars[0].filter(day => calendars.all(calendar => calendar.has(day)))
  var reports = List<Text>()
  for period in choices.periods {
    days = shared.filter(day => is_in(period, day)).map(day => Int(day))
    if days.size < 2 { return none }
    funds = files.map(file => figures(file, files[0], days, period))
    reports.push(sections(funds, days, choices).join("\n"))
  }

  reports.join("\n\n")
}

fn is_in(period: (Int?, Int?), day: Int) -> Bool {
  (period.0 else day) <= day <= (period.1 else day)
}

fn worth_on(file: File, days: [Int]) -> List<Fraction> {
  worth = plain.values(file.quotes)
  rows = Map.of_pairs(List.filled_by(worth.size, row => (Int(file.quotes[row].day), row)))
  days.map(day => worth[rows.get(day) else panic("the file has that day")])
}

fn returns(worth: [Fraction]) -> List<F64> {
  List.filled_by(worth.size - 1, row => {
    growth = worth[row + 1].over(worth[row])
    growth.top.sub(growth.bottom).divide_to_float(growth.bottom) else panic("it's finite")
  })
}

// The sums are added in the order that the lanes add them, so that even the last bit agrees.
fn covariance(xs: [F64], ys: [F64]) -> F64 {
  var sum_x = 0.0, sum_y = 0.0, sum_xy = 0.0
  for lane in 0..8 {
    var x = 0.0, y = 0.0, xy = 0.0
    for row in lane..xs.size by 8 {
      x += xs[row] - xs[0]
      y += ys[row] - ys[0]
      xy = (xs[row] - xs[0]).mul_add(ys[row] - ys[0], xy)
    }

    (sum_x, sum_y, sum_xy) = (sum_x + x, sum_y + y, sum_xy + xy)
  }

  (sum_xy - sum_x * sum_y / F64(xs.size)) / F64(xs.size - 1)
}

fn falls_on(file: File, days: [Int]) -> List<Fall> {
  worth = worth_on(file, days)
  var falls = plain.dips(worth, 0, days.size).map(dip => Fall {
    kept: worth[dip.trough].over(worth[dip.peak]),
    peak: days[dip.peak],
    trough: days[dip.trough],
    last: days[dip.back else (days.size - 1)],
    is_over: dip.back is not none,
  })

  falls.sort_with((a, b) => a.kept.is_below(b.kept))
  falls
}

fn volatility_on(file: File, days: [Int]) -> F64? {
  if days.size < 3 { return none }
  ours = returns(worth_on(file, days))
  per_year = F64(ours.size) / (F64(days[days.size - 1] - days[0]) / 365.25)
  (100.0 * (covariance(ours, ours) * per_year).sqrt()).round_to(9)
}

fn beta_on(file: File, market: File, days: [Int]) -> F64? {
  if days.size < 3 { return none }
  (ours, theirs) = (returns(worth_on(file, days)), returns(worth_on(market, days)))
  variance = covariance(theirs, theirs)
  if variance == 0.0 { none } else { (covariance(ours, theirs) / variance).round_to(9) }
}

fn figures(file: File, market: File, days: [Int], period: (Int?, Int?)) -> Figures {
  own_days = file.quotes.map(quote => Int(quote.day)).filter(day => is_in(period, day))
  market_days = Set.of(market.quotes.map(quote => Int(quote.day)))
  (first, last) = (days[0], days[days.size - 1])
  ends = worth_on(file, [first, last])
  Figures {
    name: file.name,
    gives_dividends: file.gives_dividends,
    volatility: volatility_on(file, days),
    beta: beta_on(file, market, days),
    falls: falls_on(file, days),
    own_volatility: volatility_on(file, own_days),
    own_beta: beta_on(file, market, own_days.filter(day => market_days.has(day))),
    own_falls: falls_on(file, own_days),
    own_last: own_days[own_days.size - 1],
    market_last: market_days.keys().filter(day => is_in(period, day)).max()
      else panic("it has those dates"),
    unused: own_days.size - days.size,
    growth: ends[1].over(ends[0]),
    calendar_days: last - first,
  }
}

fn is_smoother(a: Figures, b: Figures, rank_by: Str) -> Bool {
  if rank_by == "volatility" { return (a.volatility else 0.0) < (b.volatility else 0.0) }
  if rank_by == "beta" { return (a.beta else 0.0).abs() < (b.beta else 0.0).abs() }
  theirs = b.falls.first() else return false
  ours = a.falls.first() else return true
  theirs.kept.is_below(ours.kept)
}

fn date(day: Int) -> Text { Date.from_day_number(day).text() }
fn fixed(figure: F64) -> Text { figure.round_to(2).to_fixed(2) }

fn Fall.percent(self) -> F64 {
  @kept.bottom.sub(@kept.top).mul_int(100).divide_to_float(@kept.bottom) else panic("it's finite")
}

fn Fall.wait(self, since: Int) -> Text {
  days = @last - since
  if @is_over { days.with_noun("day") } else { "{days.with_commas()}+ days" }
}

fn breach(what: Str, limit: Int, figure: F64, unit: Str) -> Text {
  shown = if figure.abs().round_to(2) > F64(limit) { fixed(figure) + unit } else { "just over" }
  "BROKE the {what} limit of {limit}{unit}: {shown}"
}

fn verdicts(fund: Figures, choices: Choices) -> List<Text> {
  var found = List<Text>()
  if choices.max_volatility is some(limit) {
    match fund.own_volatility {
      some(figure) => if figure > F64(limit) {
        found.push(breach("volatility", limit, figure, "%"))
      }
      none => found.push("UNCHECKED: volatility needs three dates")
    }
  }

  if choices.max_beta is some(limit) {
    match fund.own_beta {
      some(figure) => if figure.abs() > F64(limit) { found.push(breach("beta", limit, figure, "")) }
      none => found.push("UNCHECKED: beta needs three dates, and a benchmark whose return varies")
    }
  }

  if choices.max_decline is some(limit) and fund.own_falls.first() is some(worst) {
    floor = Fraction { top: big.Integer.from_int(100 - limit), bottom: big.Integer.from_int(100) }
    dates = " from {date(worst.peak)} to {date(worst.trough)}"
    if worst.kept.is_below(floor) {
      found.push(breach("decline", limit, worst.percent(), "%") + dates)
    }
  }

  if choices.max_recovery is some(limit)
      and fund.own_falls.max_by(fall => (fall.last - fall.peak, not fall.is_over, -fall.peak))
        is some(fall)
      and fall.last - fall.peak + Int(not fall.is_over) > limit {
    ending = if fall.is_over { " to {date(fall.last)}" } else { ", and still down" }
    days = "{limit.with_noun("day")}: {fall.wait(fall.peak)}"
    found.push("BROKE the recovery limit of {days} from {date(fall.peak)}{ending}")
  } else if choices.max_recovery is some(limit)
      and fund.own_falls.any(fall => not fall.is_over and fall.peak + limit <= fund.market_last) {
    found.push(
      "UNCHECKED: recovery needs prices after {date(fund.own_last)}, when it was still down"
    )
  }

  if found.is_empty() { ["within the limits"] } else { found }
}

fn ranking_row(rank: Str, name: Str, fund: Figures, choices: Choices) -> List<Text> {
  volatility = fund.volatility.map(figure => "{fixed(figure)}%") else "n/a"
  worst = fund.falls.first().map(fall => "{fixed(fall.percent())}%") else "none"
  row: List<Text> = [rank, name, volatility, fund.beta.map(fixed) else "n/a", worst]
  if choices.is_total_return { row + return_cells(fund) } else { row }
}

fn return_cells(fund: Figures) -> List<Text> {
  Fraction { top, bottom } = fund.growth
  total = top.sub(bottom).mul_int(100).divide_to_float(bottom) else panic("it's finite")
  growth = top.divide_to_float(bottom) else panic("it's finite")
  per_year = (100.0 * (growth.pow(365.0 / F64(fund.calendar_days)) - 1.0)).round_to(9)
  ["{fixed(total)}%", if fund.calendar_days < 365 { "n/a" } else { "{fixed(per_year)}%" }]
}

fn decline_rows(fund: Figures, count: Int) -> List<List<Text>> {
  if fund.falls.is_empty() { return [[fund.name, "none"]] }
  List.filled_by(min(count, fund.falls.size), at => {
    fall = fund.falls[at]
    row: List<Text> = [
      if at == 0 { fund.name } else { "" },
      "{fixed(fall.percent())}%",
      date(fall.peak),
      date(fall.trough),
      if fall.is_over { date(fall.last) } else { "not yet" },
      fall.wait(fall.trough),
      fall.wait(fall.peak),
    ]
    row
  })
}

fn sections(funds: [Figures], days: [Int], choices: Choices) -> List<Text> {
  var heading = "{date(days[0])} to {date(days[days.size - 1])}: "
  heading.add("{days.size.with_commas()} dates that every file covers\n")
  for fund in funds.filter(fund => fund.unused > 0) {
    name = printf.replace_control_chars(fund.name)
    heading.add("Left out of {name}: {fund.unused.with_noun("date")} that another file lacks\n")
  }

  if choices.is_total_return {
    heading.add("Dividends are reinvested\n")
    for fund in funds.filter(fund => not fund.gives_dividends) {
      name = printf.replace_control_chars(fund.name)
      heading.add("Price only for {name}: its file gives no dividends\n")
    }
  }

  var ranked = copy funds[1..]
  ranked.sort_with((a, b) => is_smoother(a, b, choices.rank_by))
  var ranking: List<List<Text>> = [["Rank", "Fund", "Volatility", "Beta", "Worst decline"]]
  if choices.is_total_return { ranking[0].append(["Return", "Per year"]) }
  var declines: List<List<Text>> = [
    ["Fund", "Decline", "Peak", "Trough", "Recovered", "From trough", "From peak"],
  ]
  var findings = List<List<Text>>()
  for fund in ranked {
    rank = 1 + ranked.count(other => is_smoother(other, fund, choices.rank_by))
    ranking.push(ranking_row("{rank}", fund.name, fund, choices))
    declines.append(decline_rows(fund, choices.decline_count))
    for verdict in verdicts(fund, choices) { findings.push([fund.name, verdict]) }
  }

  ranking.push(ranking_row("", "{funds[0].name} (benchmark)", funds[0], choices))
  declines.append(decline_rows(funds[0], choices.decline_count))
  title = Map.of_pairs([("decline", "worst decline"), ("beta", "the size of beta")])
      .get(choices.rank_by)
    else "volatility"
  var all: List<Text> = [
    heading,
    "Ranked by {title}, smoothest first\n"
      + unicode.format_table(ranking, [:right, :left, :right, :right, :right, :right, :right]),
    "Worst declines and recovery times\n"
      + unicode.format_table(declines, [:left, :right, :left, :left, :left, :right, :right]),
  ]

  limits = [choices.max_volatility, choices.max_beta, choices.max_decline, choices.max_recovery]
  if limits.any(limit => limit is not none) {
    all.push("The club's limits\n" + unicode.format_table(findings, []))
  }

  all
}
