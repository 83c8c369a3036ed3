// Lays out a comparison as text for a terminal. Columns are two spaces apart.
import parallel
import ./cells {
  Name, add_count, add_date, add_figure, add_left, add_name, add_right, add_spaces, date_width,
}
import ./comparison { Comparison, Standing }
import ./earnings { Earnings }
import ./episodes { Episode }
import ./limits { Finding, Limits }
import ./risk { Risk }
import ./floats

// What the reports of all the periods have in common.
pub type Report {
  compared: read Comparison,
  names: List<Name>,
  fund_width: Int,  // of the longest name but the benchmark's
  breaches: Breaches,
}

// How the sentence about each broken limit begins.
type Breaches { volatility: Text, beta: Text, decline: Text, recovery: Text }

pub fn Report.new(compared: Comparison) -> Report {
  names = compared.entries.map(entry => Name(entry.name))
  club = compared.request.club_limits
  Report {
    compared,
    fund_width: names[1..].map(name => name.width).max() else 0,
    names,
    breaches: Breaches {
      volatility: breach(
        "volatility",
        club.volatility.map(limit => F64(limit).without_exponent() + "%"),
      ),
      beta: breach("beta", club.beta.map(limit => F64(limit).without_exponent())),
      decline: breach("decline", club.decline.map(limit => F64(limit).without_exponent() + "%")),
      recovery: breach("recovery", club.recovery_days.map(limit => limit.with_noun("day"))),
    },
  }
}

fn breach(kind: Str, limit: Text?) -> Text {
  limit.map(shown => "BROKE the {kind} limit of {shown}: ") else ""
}

// A fund or the benchmark in one period.
type Row { name: read Name, risk: Risk, earned: read Earnings? }

type Section = heading | ranking | declines | verdicts

// The text for one period, in pieces. Joining those of all the periods gives the whole report.
pub fn Report.pieces(self, period: Size) -> List<List<u8>> {
  standings = @compared.standings(period)
  var rows = standings.map(standing => @row(standing.fund, period))
  rows.push(@row(0, period))
  parallel.map(Section.all, section => {
    var out = List<u8>()
    out.reserve(rows.size * if section is :heading | :ranking { 80 } else { 320 })
    match section {
      :heading => @add_heading(edit out, period)
      :ranking => @add_ranking(edit out, rows, standings)
      :declines => @add_declines(edit out, rows)
      :verdicts => if @compared.request.club_limits != Limits {} {
        @add_verdicts(edit out, standings, period)
      }
    }

    out
  })
}

fn Report.row(self, entry: Size, period: Size) -> Row {
  measured = @compared.entries[entry]
  Row {
    name: @names[entry],
    risk: measured.risks.in_period(period),
    earned: measured.earnings?.get(period),
  }
}

fn Report.add_heading(self, edit out: List<u8>, period: Size) {
  span = @compared.spans[period]
  if period > 0 { out.extend("\n\n") }
  out.extend(
    "{span.first} to {span.last}: {span.rows.size().with_commas()} dates that every file covers\n"
  )
  for at, entry in @compared.entries {
    unused = entry.left_out[period]
    if unused == 0 { continue }
    out.extend("Left out of ")
    out.extend(@names[at].in_sentence)
    out.extend(": ")
    add_count(edit out, unused)
    out.extend(" date")
    if unused != 1 { out.push('s') }
    out.extend(" that another file lacks\n")
  }

  if @compared.request.basis is :price { return }
  out.extend("Dividends are reinvested\n")
  for at, entry in @compared.entries {
    if entry.gives_dividends { continue }
    out.extend("Price only for {@names[at].in_sentence}: its file gives no dividends\n")
  }
}

// The last row is the benchmark's, which has no standing.
fn Report.add_ranking(self, edit out: List<u8>, rows: [Row], standings: [Standing]) {
  benchmark = Name("{@compared.entries[0].name} (benchmark)")
  name_width = max(@fund_width, benchmark.width)
  rank_width = max("Rank".size, digit_count(standings[standings.size - 1].rank))
  var volatility_width: Int = "Volatility".size, beta_width: Int = "Beta".size
  var return_width: Int = "Return".size, per_year_width: Int = "Per year".size
  for row in rows {
    if row.risk.figures.volatility is some(figure) {
      volatility_width = max(volatility_width, cells.figure_width(figure) + 1)
    }

    if row.risk.figures.beta is some(figure) {
      beta_width = max(beta_width, cells.figure_width(figure))
    }

    earned = row.earned else continue
    return_width = max(return_width, cells.figure_width(earned.total) + 1)
    if earned.per_year is some(figure) {
      per_year_width = max(per_year_width, cells.figure_width(figure) + 1)
    }
  }

  out.extend("\nRanked by {@compared.request.ranked_by.title}, smoothest first\n")
  add_right(edit out, "Rank", rank_width)
  add_left(edit out, "  Fund", 2 + name_width)
  add_right(edit out, "Volatility", 2 + volatility_width)
  add_right(edit out, "Beta", 2 + beta_width)
  out.extend("  Worst decline")
  if @compared.request.basis is :total_return {
    add_right(edit out, "Return", 2 + return_width)
    add_right(edit out, "Per year", 2 + per_year_width)
  }

  out.push('\n')
  for at, row in rows {
    if standings.get(at) is some(standing) {
      add_spaces(edit out, rank_width - digit_count(standing.rank))
      out.extend_number(standing.rank, 10)
      out.extend("  ")
      add_name(edit out, row.name, name_width)
    } else {
      add_spaces(edit out, rank_width + 2)
      add_name(edit out, benchmark, name_width)
    }

    add_figure_cell(edit out, row.risk.figures.volatility, "%", "n/a", volatility_width)
    add_figure_cell(edit out, row.risk.figures.beta, "", "n/a", beta_width)
    worst = row.risk.declines.first().map(decline => decline.loss.percent())
    add_figure_cell(edit out, worst, "%", "none", "Worst decline".size)
    if row.earned is some(earned) {
      add_figure_cell(edit out, earned.total, "%", "", return_width)
      add_figure_cell(edit out, earned.per_year, "%", "n/a", per_year_width)
    }

    out.push('\n')
  }
}

fn digit_count(rank: Int) -> Int { u64(rank).ilog10() + 1 }

inline fn add_figure_cell(
  edit out: List<u8>,
  figure: F64?,
  unit: Str,
  if_missing: Str,
  width: Int,
) {
  shown = figure else return add_right(edit out, if_missing, 2 + width)
  add_spaces(edit out, 2 + width - cells.figure_width(shown) - unit.size)
  add_figure(edit out, shown)
  out.extend(unit)
}

fn Report.add_declines(self, edit out: List<u8>, rows: [Row]) {
  name_width = max("Fund".size, max(@fund_width, @names[0].width))
  var recovered_width: Int = "Recovered".size
  var from_trough_width: Int = "From trough".size, from_peak_width: Int = "From peak".size
  for row in rows {
    for decline in row.risk.declines {
      if decline.has_recovered { recovered_width = date_width }
      from_trough_width = max(from_trough_width, wait_width(decline.days_from_trough(), decline))
      from_peak_width = max(from_peak_width, wait_width(decline.days_from_peak(), decline))
    }
  }

  out.extend("\nWorst declines and recovery times\n")
  add_left(edit out, "Fund", name_width)
  has_dates = rows.any(row => not row.risk.declines.is_empty())
  out.extend(
    if has_dates { "  Decline  Peak        Trough      " } else { "  Decline  Peak  Trough  " }
  )
  add_left(edit out, "Recovered", recovered_width)
  add_right(edit out, "From trough", 2 + from_trough_width)
  add_right(edit out, "From peak", 2 + from_peak_width)
  out.push('\n')
  for row in rows {
    add_name(edit out, row.name, name_width)
    if row.risk.declines.is_empty() { out.extend("     none\n") }
    for at, decline in row.risk.declines {
      if at > 0 { add_spaces(edit out, name_width) }
      add_figure_cell(edit out, decline.loss.percent(), "%", "", "Decline".size)
      for day in [decline.peak, decline.trough] {
        out.extend("  ")
        add_date(edit out, day)
      }

      out.extend("  ")
      if decline.has_recovered {
        add_date(edit out, decline.last)
      } else {
        add_left(edit out, "not yet", recovered_width)
      }

      add_wait_cell(edit out, decline.days_from_trough(), decline, from_trough_width)
      add_wait_cell(edit out, decline.days_from_peak(), decline, from_peak_width)
      out.push('\n')
    }
  }
}

inline fn wait_width(days: Size, decline: Episode) -> Int {
  cells.count_width(days)
    + if decline.has_recovered { " day".size + Int(days != 1) } else { "+ days".size }
}

inline fn add_wait(edit out: List<u8>, days: Size, decline: Episode) {
  add_count(edit out, days)
  if not decline.has_recovered { out.push('+') }
  out.extend(" day")
  if days != 1 or not decline.has_recovered { out.push('s') }
}

inline fn add_wait_cell(edit out: List<u8>, days: Size, decline: Episode, width: Int) {
  add_spaces(edit out, 2 + width - wait_width(days, decline))
  add_wait(edit out, days, decline)
}

fn Report.add_verdicts(self, edit out: List<u8>, standings: [Standing], period: Size) {
  out.extend("\nThe club's limits\n")
  for standing in standings {
    fund = standing.fund
    findings = @compared.request.club_limits.findings(@compared.entries[fund].risks, period)
    if findings.is_empty() { @add_all_clear(edit out, fund, period) }
    for finding in findings {
      add_name(edit out, @names[fund], @fund_width + 2)
      @breaches.describe(edit out, finding)
      out.push('\n')
    }
  }
}

fn Report.add_all_clear(self, edit out: List<u8>, fund: Size, _period: Size) {
  // Rule 6: a fund that broke one of the club's limits is never shown as within them.
  proved require if floats.are_exact() and @compared.entries.get(fund) is some(entry) {
    @compared.request.club_limits.are_all_kept_by(entry.risks, _period)
  }

  add_name(edit out, @names[fund], @fund_width + 2)
  out.extend("within the limits\n")
}

fn Breaches.describe(self, edit out: List<u8>, finding: Finding) {
  match finding {
    :volatility(figure, limit) => add_breach(edit out, @volatility, F64(limit), figure, "%")
    :beta(figure, limit) => add_breach(edit out, @beta, F64(limit), figure, "")
    :decline(worst, limit) => {
      add_breach(edit out, @decline, F64(limit), worst.loss.percent(), "%")
      out.extend(" from ")
      add_date(edit out, worst.peak)
      out.extend(" to ")
      add_date(edit out, worst.trough)
    }
    :recovery(longest, _) => {
      out.extend(@recovery)
      add_wait(edit out, longest.days_from_peak(), longest)
      out.extend(" from ")
      add_date(edit out, longest.peak)
      if not longest.has_recovered { return out.extend(", and still down") }
      out.extend(" to ")
      add_date(edit out, longest.last)
    }
    :no_volatility => out.extend("UNCHECKED: volatility needs three dates")
    :no_beta => out.extend("UNCHECKED: beta needs three dates, and a benchmark whose return varies")
    :no_recovery(last_price) => {
      out.extend("UNCHECKED: recovery needs prices after ")
      add_date(edit out, last_price)
      out.extend(", when it was still down")
    }
  }
}

// Gives the figure that broke a limit, unless rounding would make that look within it.
fn add_breach(edit out: List<u8>, start: Str, limit: F64, figure: F64, unit: Str) {
  out.extend(start)
  if figure.abs().round_to(2) <= limit { return out.extend("just over") }
  add_figure(edit out, figure)
  out.extend(unit)
}
