// risk-report --benchmark FILE FUND...
//
// Reads the price files and prints the report. No other module reaches the outside world.
import cli
import cores
import io
import system
import ./calendar { Input, Period, Screen }
import ./columns { Basis }
import ./comparison { DeclineCount, Measure, Request, TooFewDates }
import ./dates { Calendar }
import ./figures { Overflow }
import ./limits { Beta, Limits }
import ./loss { Percent }
import ./price_file
import ./prices { Prices, Table }
import ./quick_reader { Reader }
import ./report { Report }

const outside_limits: u8 = 1
const bad_input: u8 = 2
const output_lost: u8 = 3
const reader_gone: u8 = 141  // as if by SIGPIPE

// With this many, huge pages save about 2% of the time. With a few, they only cost memory.
const many_funds = 256

type FundFiles = List<cli.File> where it.size > 0

// Compares funds by volatility, beta and worst decline. Each file is CSV with the columns date,
// close and, optionally, split (as in 2:1). Exits with 1 if a limit was broken or can't be checked.
data Options {
  funds: FundFiles,
  benchmark: cli.File,    // the market's prices
  periods: List<Period>,  // report on these dates, either of which may be left out
  // reinvest dividends, from a dividend or Adj Close column, and show the return
  total_return: Bool,
  rank_by: Measure = :decline,
  declines: DeclineCount = 3,  // how many of each fund's declines to list
  max_volatility: Percent?,    // limit the yearly volatility
  max_beta: Beta?,             // limit beta, in either direction
  max_decline: Percent?,       // limit the worst decline
  max_recovery: Size?,         // limit the time from any peak until it's regained
}

Options is cli.Cli {
  funds as "FUND",
  benchmark as "-b --benchmark FILE",
  periods as "-p --period FIRST..LAST",
  total_return as "--total-return",
  rank_by as "--rank-by",
  declines as "-n --declines N",
  max_volatility as "--max-volatility PERCENT",
  max_beta as "--max-beta BETA",
  max_decline as "--max-decline PERCENT",
  max_recovery as "--max-recovery DAYS"
}

fn Options.basis(self) -> Basis {
  if @total_return { :total_return } else { :price }
}

fn Options.request(self) -> Request {
  club_limits = Limits {
    volatility: @max_volatility,
    beta: @max_beta,
    decline: @max_decline,
    recovery_days: @max_recovery,
  }

  Request { basis: @basis(), ranked_by: @rank_by, club_limits, decline_count: @declines }
}

data Refusal { message: Text }

fn short_name(file: cli.File) -> Text {
  (folder, name) = file.text().cut_last('/')
  (name else folder).trim_suffix(".csv")
}

// A fund goes by its file's name, or by its whole path if another file has that name too.
fn display_names(files: [cli.File]) -> List<Text> {
  names = files.map(short_name)
  var first_with = Map<Str, Size>(), taken = Set<Str>()
  for at, name in names {
    first = first_with.get_or_insert(name, at)
    if first != at and files[first].text() != files[at].text() { taken.add(name) }
  }

  List.filled_by(files.size, at => {
    if taken.has(names[at]) or names[at].is_empty() { files[at].text() } else { names[at] }
  })
}

// Reads a file and passes its rows to `keep`, which returns none if their dates aren't right.
fn load<T: Owned>(file: cli.File, edit reader: Reader, keep: fn(Table) -> T?) -> T {
  {
    opened = io.open(file.path())
    before = opened.stat()
    if before.kind is :file
        and reader.read(
          (at, edit into) => opened.read_at(at, edit into.first_items(before.size - at))
        )
        and opened.stat() == before
        and take keep(reader.table) is some(kept) {
      return kept
    }

    // This also reads a pipe, and reads a file again if it changes meanwhile.
    text = opened.read_all().into_text() else fail opened.error(:not_utf8)
    keep(price_file.table_of(text, reader.basis))
      else panic("table_of only gives real dates, in order")
  } catch e {
    message = match e {
      io.Error(error) => error.unquoted()
      price_file.Invalid(invalid) => "{file.text()}: {invalid}"
    }

    fail Refusal { message }
  }
}

// Cuts the files into batches that get smaller toward the end, so that the cores finish together.
fn batches_of(files: [cli.File]) -> List<[cli.File]> {
  var batches = List<[cli.File]>(), rest = files
  while not rest.is_empty() {
    size = rest.size.ceil_div(3 * cores.count())
    batches.push(rest[..size])
    rest = rest[size..]
  }

  batches
}

type Batch = loaded(List<Prices>) | refused(Refusal)

spec fn Batch.is_on(self, benchmark: Calendar) -> Bool {
  :loaded(funds) = self else return true
  every fund in funds { fund.dates.calendar_days == benchmark.days }
}

// A failure would cancel the other batches, and one of those may have an earlier file to refuse.
fn load_batch(files: [cli.File], benchmark: Calendar, basis: Basis) -> Batch {
  claim result.is_on(benchmark)

  var reader = Reader(basis)
  funds = files.map(
    file => load(file, edit reader, rows => Prices(rows, benchmark))
  ) catch refusal {
    return :refused(refusal)
  }

  :loaded(funds)
}

fn as_benchmark(rows: Table) -> (Calendar, Prices)? {
  claim if result is some((own, market)) {
    market.dates.all == own.days and market.dates.calendar_days == own.days
  }

  own = try Calendar(rows.keys[..rows.size])
  market = try Prices(rows, own)
  (own, market)
}

// The first file is the benchmark.
fn read_screen(files: [cli.File], basis: Basis) -> Screen {
  claim if succeeds { result.is_on_one_calendar() }

  var first_reader = Reader(basis)
  (benchmark, market) = load(files[0], edit first_reader, as_benchmark)

  batches = cores.map(batches_of(files[1..]), batch => load_batch(batch, benchmark, basis))
  prove every batch in batches { batch.is_on(benchmark) }

  names = display_names(files)
  var inputs: List<Input> = [Input { name: names[0], prices: market }]
  for batch in take batches {
    invariant calendar.are_on(inputs, benchmark)

    match take batch {
      :loaded(funds) => for prices in take funds {
        inputs.push(Input { name: names[inputs.size], prices })
      }
      :refused(refusal) => fail refusal
    }
  }

  Screen { calendar: benchmark, inputs }
}

fn explain_too_few(few: TooFewDates) -> Text {
  scope = if few.period == Period {} { "" } else { " in {few.period}" }
  (latest, start) = few.latest_start
  (earliest, end) = few.earliest_end
  "the files share fewer than two dates{scope}. {latest} starts on {start}, and {earliest} ends on {end}"
}

fn report_error(exit_code: u8, message: Str) -> u8 {
  io.report(exit_code, "risk-report: {system.unquoted_line(message)}")
}

// Some cores lay out the next periods while another writes.
fn print(whole: Report, period_count: Size) {
  if period_count == 1 { return write_all(whole.pieces(0)) }
  periods = List.filled_by(period_count, period => period)
  cores.fold(
    periods,
    :in_order,
    (),
    period => whole.pieces(period),
    (edit _, take pieces) => write_all(pieces),
  )
}

fn write_all(pieces: [List<u8>]) {
  for piece in pieces { io.write_stdout(piece) }
}

fn main() -> u8 {
  options = cli.read<Options>("risk-report", reject_repeats: true) catch e { return cli.report(e) }
  if options.funds.size >= many_funds { cores.use_huge_pages() }
  screen = read_screen([options.benchmark] + options.funds, options.basis()) catch refusal {
    return report_error(bad_input, refusal.message)
  }

  periods: List<Period> = if options.periods.is_empty() {
    [Period {}]
  } else {
    copy options.periods
  }

  compared = comparison.compare(screen, periods, options.request()) catch e {
    message = match e {
      TooFewDates(few) => explain_too_few(few)
      Overflow(overflow) => "{overflow.name}: its returns are too large to measure"
    }

    return report_error(bad_input, message)
  }

  print(Report(compared), periods.size) catch e {
    if e.reason is :closed { return reader_gone }
    return report_error(output_lost, "the report is incomplete: {e.text()}")
  }

  if compared.is_within_limits() { 0 } else { outside_limits }
}
