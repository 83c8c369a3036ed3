# risk-report

risk-report is a command for an investment club that wants to compare funds by how rough the ride
was. You give it a file of prices for each fund, and one for a benchmark such as a market index. It
ranks the funds by their worst decline, their volatility or their beta, says how long each took to
recover, and shows which ones broke the club's limits.

## Running a report

In this folder, build the program with `stet build -o tmp/risk-report`. Then try it on the made-up
prices in samples/. This example compares three funds for a club that allows a fall of at most 25%,
and at most 730 days to recover:

```
$ tmp/risk-report --benchmark samples/market.csv --max-decline 25 --max-recovery 730 --declines 2 \
    samples/growth.csv samples/balanced.csv samples/bonds.csv
2019-04-30 to 2023-12-31: 57 dates that every file covers
Left out of market: 3 dates that another file lacks
Left out of growth: 3 dates that another file lacks
Left out of balanced: 3 dates that another file lacks

Ranked by worst decline, smoothest first
Rank  Fund                Volatility  Beta  Worst decline
   1  balanced                 8.42%  0.63         13.91%
   2  bonds                    4.52%  0.11         15.43%
   3  growth                  20.27%  1.46         31.43%
      market (benchmark)      12.96%  1.00         22.33%

Worst declines and recovery times
Fund      Decline  Peak        Trough      Recovered   From trough  From peak
balanced   13.91%  2019-12-31  2020-03-31  2021-04-30     395 days   486 days
            8.33%  2021-12-31  2022-06-30  2023-09-30     457 days   638 days
bonds      15.43%  2021-07-31  2023-02-28  not yet       306+ days  883+ days
            6.88%  2019-06-30  2020-03-31  2021-06-30     456 days   731 days
growth     31.43%  2021-12-31  2022-06-30  not yet       549+ days  730+ days
           26.86%  2019-12-31  2020-03-31  2021-04-30     395 days   486 days
market     22.33%  2019-12-31  2020-03-31  2021-05-31     426 days   517 days
           18.09%  2021-12-31  2022-08-31  2023-11-30     456 days   699 days

The club's limits
balanced  within the limits
bonds     BROKE the recovery limit of 730 days: 883+ days from 2021-07-31, and still down
growth    BROKE the decline limit of 25%: 31.43% from 2021-12-31 to 2022-06-30
growth    BROKE the recovery limit of 730 days: 730+ days from 2021-12-31, and still down
```

The report first says which dates it compared. It then ranks the funds, lists each one's worst
declines, and gives each one's verdict. Two funds broke a limit here, so the exit code is 1.

To report on your own funds, write their prices as [Price files](#price-files) describes, and name
those files after the options.

| Option | Meaning |
|-|-|
| `-b`, `--benchmark FILE` | The market's prices. Required |
| `-p`, `--period FIRST..LAST` | Report on these dates, as in `2020-01-01..2020-12-31` or `2022-01-01..`. Repeat it for several reports |
| `--total-return` | Reinvest dividends, and show each fund's return. See [Dividends](#dividends) |
| `--rank-by NAME` | `decline` (the default), `volatility` or `beta` |
| `-n`, `--declines N` | How many of each fund's declines to list, 3 by default |
| `--max-volatility PERCENT` | Limit the yearly volatility |
| `--max-beta BETA` | Limit beta in either direction, so that -2 breaks a limit of 1.5 |
| `--max-decline PERCENT` | Limit the worst decline |
| `--max-recovery DAYS` | Limit the calendar days from any peak until it's regained |

The program exits with 0 if every fund is within the limits, 1 if a limit was broken or couldn't be
checked, 2 for bad input, and 3 if the report couldn't be written.

## Price files

Each file is CSV with a `date` and a `close` column, and a `split` column if it needs one. Rows may
come in any order, and other columns are ignored. A file is refused if any cell holds a line break,
since two stray quotes, such as ditto marks, would hide the rows between them.

```
date,close,split
2021-05-31,129.12,
2021-06-30,46.31,3:1
2021-07-31,46.33,
```

A split is NEW:OLD, on the first date that has the new price, so a reverse split looks like `1:10`.
Don't declare one that the closes are already adjusted for.

A row has no price if its close is empty, or is `null` in any capitals, as on a holiday in many
exports. Its other cells may be `null` too, but its date must be real, and not on another row. No
price is made up for it: the file just doesn't cover that date. A split or a dividend on such a row
counts at the file's next price, or refuses the run if that can't be done exactly. Any other close
that isn't a good number, such as `N/A` or 0, is refused, and so is a file with no price at all.

Declare each split just once. If it's on a row with no price and again on the next row, it counts
twice, so a 2:1 split shows as a gain of 100%.

A long close, such as 100.12999725341797, is rounded to 8 decimal places by its exact value, and a
half goes up. That's then the price, which has to be above 0 and at most 90,000,000. But in a file
that declares a split, a close that rounding would change is refused, since rounding could turn the
split into a loss or a gain. Rounding can hide a fall in a tiny price, with no notice: 0.000000014
and 0.000000005 both become 0.00000001, so that 64% fall shows as none.

The last line needs no line ending. So a download that was cut off within its last close, from 103
to 1, can't be told from a real fall, or from a row with no price if the whole close was lost. It
can also spoil a split or a dividend in the last cell: `1:10` cut to `1:1` hides a fall, and a split
or a dividend that's lost shows as one.

## Dividends

By price alone, every payout looks like a fall. With `--total-return`, every figure, rank and limit
goes by a holding whose dividends are reinvested. Without it, this income fund's worst decline is
16.27%, and it never recovers.

```
$ tmp/risk-report --total-return -b samples/market.csv -n 1 samples/income.csv samples/balanced.csv
2019-01-31 to 2023-12-31: 60 dates that every file covers
Dividends are reinvested
Price only for market: its file gives no dividends
Price only for balanced: its file gives no dividends

Ranked by worst decline, smoothest first
Rank  Fund                Volatility  Beta  Worst decline  Return  Per year
   1  income                   5.69%  0.38          8.94%  18.36%     3.49%
   2  balanced                 8.23%  0.63         13.91%  34.46%     6.21%
      market (benchmark)      12.66%  1.00         22.33%  33.52%     6.05%

Worst declines and recovery times
Fund      Decline  Peak        Trough      Recovered   From trough  From peak
income      8.94%  2019-12-31  2020-03-31  2020-11-30     244 days   335 days
balanced   13.91%  2019-12-31  2020-03-31  2021-04-30     395 days   486 days
market     22.33%  2019-12-31  2020-03-31  2021-05-31     426 days   517 days
```

Each file, the benchmark's too, is read in the first of these ways that fits:

1. An `Adj Close` column already includes splits and dividends, so it's taken as the close. A row
   on which it's empty or `null` has no price, and is refused if its `close` is neither. Otherwise
   every other column but the date is ignored.
2. A `dividend` or a `dividends` column, but not both, gives the cash paid per share, on the first
   date whose price is without it. That buys more shares at that row's close, with no rounding. It's
   from 0 to 90,000,000, with at most 8 decimal places, and an empty cell is none. On a row with a
   split, it's per new share. It counts even if another file lacks that date, but adds nothing on
   the first date that's measured.
3. Any other file goes by its price and splits, and the report says so.

Unless it's read by its Adj Close, a file is refused if a column's name contains both "cap" and
"gain", in any capitals. The dividends may or may not include those gains, so see that they do, and
then remove the column.

**Don't declare dividends that the closes already include.** The program can't tell, so it would
count them twice, and the fund would look better than it was. If the closes are adjusted, name their
column `Adj Close`.

## The figures

Funds are ranked over the dates on which every file has a price.

- **Volatility** is the sample standard deviation of the simple returns between those dates. It's
  scaled to a year by how many returns a year the period has, so prices may be daily or monthly.
  Over a single working week, which has no weekend, that's about 20% above the usual 252-day figure.
- **Beta** is those returns' covariance with the benchmark's, over the benchmark's variance.
- **A decline** runs from a high until the fund is back at it, and its depth is the part of that
  high that was lost at the trough. A tie goes to the first trough, and the last peak before it.
- **Return**, with `--total-return`, is the change in the holding's value from the first of those
  dates to the last. **Per year** is (1 + return) to the power of 365 / the calendar days between
  them, less 1. Under 365 days it's n/a.

A figure that's exactly halfway between two printed ones may go either way, so a fall of 1.005%
prints as 1.00% and one of 25.005% as 25.01%. That never changes a rank or a verdict.

## The limits

No fund's verdict depends on the report's other funds. The volatility, decline and recovery limits
judge every price that the fund itself has in the period, and the beta limit all of the period's
dates that the fund and the benchmark both have. A BROKE line gives the figure for those dates.
**The tables and ranks go by the shared dates, so their figure may be on the other side of the
limit,** and a BROKE line may name a decline that they don't show.

An end that the period leaves open runs to the fund's own first or last price, so with no `--period`
the limits judge its whole history. To hold old and young funds to the same years, name those years.

A fall between two periods, as over New Year, is in neither. So start a period on the last trading
day of the one before, as in `-p 2019-12-31..2020-12-31 -p 2020-12-31..2021-12-31`. A year's Return
then includes its first trading day too.

A fund's prices may stop while it's down, as when it's suspended. If it hasn't broken the recovery
limit by then, its deadline is that decline's peak plus the limit's days. If the benchmark has a
price in the period on or after the deadline, the exit code is 1 and the fund gets this line:

```
UNCHECKED: recovery needs prices after 2020-01-07, when it was still down
```

That can't be seen if the benchmark stops early too, so keep the benchmark's file up to date.

## How long it takes

These times are from four cores with AVX-512. Each run has a price for every trading day of 40
years, and all four limits set.

| The run | Time | Memory |
|-|-|-|
| 50 funds with monthly dividends | 0.05 s | 13 MB |
| 50 funds with daily dividends | 0.4 s | 50 MB |
| 1,000 funds, which is 350 MB of CSV | 0.06 s | 40 MB |
| 1,000 funds over 77 periods, which is a report of 31 MB | 0.13 s | 55 MB |
| 1,000 funds that each have a row with no price | 0.35 s | 70 MB |
| 1,000 funds, most of them with long closes | 0.5 s | 70 MB |

The longest possible file has 3.65 million prices, one for every date in 10,000 years. These runs
have a fund and a benchmark of that length, and again all four limits.

| The run | Time | Memory |
|-|-|-|
| Plain closes | 0.25 s | 330 MB |
| Long closes | 1.6 s | 380 MB |
| Monthly dividends | 3 s | 730 MB |
| Daily dividends | 15 s | 4.4 GB |

Without AVX-512, a run takes up to half as long again. To time your own machine, write the 1,000
funds with slow/make_screen.py and run slow/time_screen.py. test/dividends.py times the 50 funds.

## What's proved, and what's tested

In short, each fund's worst decline, its recoveries, its rank by decline and its verdicts on the
decline and recovery limits are proved, given one assumption about floats. Reading the files,
working out volatility and beta, and printing the report are only tested. `stet prove --thorough`
checks the proofs, and `stet test --thorough --scripts` runs the tests.

### What's proved

The proofs start at the rows that were read from a file, and stop at the exact answers, before
they're printed. They hold whether a fund is measured in floats or in big integers. With
`--total-return`, they're about the holding whose dividends are reinvested. "Shared dates" are those
on which every file has a price. src/rides.stet defines the other terms, and src/lemmas/ has the
arguments.

| What's proved | Where it's claimed |
|-|-|
| Sorting and storing a file's rows loses no price, and keeps each close, split and dividend with its date | `in_date_order`, `Table.new`, `Table.put_oldest_first`, `Prices.new`, `Packed.floats`, `Dates.days` |
| A row with no price adds no date and no close, and its date is on no other row. If it lies between two prices, its split and dividend count at the later one, once and with no rounding | `sort_gaps`, `carry_forward` |
| A holding's value changes just as its closes, declared splits and dividends say, each counted once and with no rounding. So a price that moves only by its splits and dividends is neither a loss nor a gain | `Prices.values`, `Prices.history`, `a_split_changes_nothing`, `dividends_change_nothing` |
| A period's listed declines go by all of its shared dates, and no others | `compare`, `Screen.shared_days`, `Fund` |
| The first decline that's listed is the deepest, with the peak and the trough that a plain scan finds. The list is empty only if the fund never fell on those dates | `Risks.in_period`, `search.find`, `Episodes.new`, `a_plain_scan_finds_the_worst` |
| Every decline that's listed starts at a high, has its trough after that, and has the right depth. It recovers on the period's first shared date that's back at that high, if there is one | the same |
| A Return is worked out from the holding's exact values on the period's first and last shared dates | `Fund.change` |
| The decline and recovery limits see every price that the fund has in the period, and none outside it. So neither the benchmark nor another fund can change whether it broke them | `compare`, `Holding.has`, `Limits.findings`, `other_files_change_no_breach` |
| A fund breaks the decline limit just if someone who bought in the period lost more than it allows, and the recovery limit just if someone waited longer. For a buyer who's still down at the fund's last price in the period, the wait is counted only to the next day | `Limits.findings` |
| A fund that hasn't broken the recovery limit is UNCHECKED on it just if a buyer is still down at its last price in the period, and the benchmark has a price in the period on or after that buyer's deadline. No other fund can change that | `compare`, `Limits.findings`, `other_files_change_no_breach` |
| A fund is shown as within the limits only if it broke neither of those limits, its recovery isn't UNCHECKED, and its volatility and beta, as worked out, are known and within any limits on them. The verdict behind the exit code asks that of every fund and period | `Limits.findings`, `Report.add_all_clear`, `Comparison.is_within_limits` |
| Every fund is ranked once, by the measure that was asked for. Its rank is one more than the number of funds that beat it, so funds that tie share a rank | `Comparison.standings` |

These are about runs that give a report. It isn't proved that a good file is accepted, or that the
program never panics or hangs.

**One assumption.** The prover can't show that a float's rounding is exact. So the proofs about
values, declines, recoveries, limits and the ranking by decline assume three facts about whole
numbers up to 2^53: a product in that range isn't rounded, rounding never reverses the order of two
products, and a fused multiply-add compares two products exactly. They follow from IEEE 754, and
here they're only tested. The claims call them `floats.are_exact()`.

### What's checked on every run

The proofs rely on these checks, and the program stops if one fails:

- The funds were sorted smoothest first, with ties in the order that they were named in.
- A file's closes, as whole numbers, are from 1 to 2^53, and its splits and dividends are in order.
- Putting a split from a row with no price in lowest terms left no remainder.

### What's only tested

**Reading the files.** Tests check that each line of a file becomes one row, with the right date,
close, split and dividend. They compare the quick reader with the CSV library on generated and
damaged files, and test/layouts.py tries both in the built program.

**Long closes, and rows with no price.** The rounding of generated closes is checked in big
integers. Tests also check that a file with long closes gives the report for its rounded closes, and
that a file with rows that have no price gives the report for the rows that have one.
test/largest.py and test/gaps.py do so for the longest files.

**Choosing the columns.** Which columns are read is tested, and so are the "Price only" lines.
`read_header` is only proved to pick no dividend or adjusted close for a run by price, and no split
or dividend beside an adjusted close.

**Refusing a run.** Tests check that a bad run is refused, and which reason is given when there are
several. Generated files try a line break in a cell, a missing Adj Close beside a close and a
capital gains column. Written cases try the others, such as a long close in a file that declares a
split.

**Volatility and beta.** These are worked out in floating point, and only tests check their values.
That includes which dates they use, in the tables and for the limits, and that a split or a dividend
doesn't count as a move. It's also only tested, on generated funds, that no other fund changes a
verdict on them. The proof of a ranking by either assumes that the figure is a number for all the
files or for none, and only tests check that.

**The rest of the report.** Tests check that the declines after the worst are the next deepest, in
order, with none missed or repeated. They check the figure and dates in each BROKE or UNCHECKED
line, and how the exact values become the Return and Per year columns. They also check how each
percentage, date, name and count is printed, by comparing whole reports with a plain version's
(src/plain_report.tests). test/largest.py and test/dividends.py compare figures with a plain scan in
Python, for the longest files and for reinvested dividends.

**Joining the steps.** Tests of the whole command check that the options are read, that all of a
file's rows are handed from each proved step to the next under that file's name, and that the exit
code is passed on.

## How it works

**Reading.** Files are read on all cores, 64 KB at a time (src/quick_reader.stet). Eight rows are
parsed at once in vector lanes: against a template if they have just a date, a close and a split
(src/even_rows.stet), and by their commas if they have more (src/usual_rows.stet). A file with
quoted cells, long closes, shuffled rows, a row with no price, a dividend column to read or a
mistake goes to the CSV library instead, as does a pipe (src/price_file.stet and gaps.stet). Both
ways choose their columns by src/columns.stet. Until every file's dates are known, closes are kept
in about two bytes each (src/packed.stet), and dates as how they differ from the benchmark's
(src/dates.stet).

**Measuring.** A holding's values across its splits are whole numbers, which floats hold exactly up
to 2^53 (src/prices.stet). They're cut into blocks of 64 rows, and src/series.stet finds the high,
low and deepest fall of sixteen blocks at once, one in each lane. src/search.stet joins those
summaries, and only looks into the few blocks that could hold one of the deepest or longest
declines. Falls are compared exactly. src/funds.stet prepares each fund for that search.

A fund that declares a dividend, or whose splits could take its values past 2^53, is measured in big
integers, from the same kind of summaries (src/history.stet, kernel.stet, summary.stet, blocks.stet
and declines.stet). Its exact count of shares gets longer with every dividend, so only two short
bounds on it are kept (src/shares.stet). Those settle nearly every comparison, and a tie is settled
by multiplying out just the splits and dividends between the two rows.

**Volatility and beta.** src/figures.stet works these out from the returns and their products, which
src/moments.stet sums in vector lanes. For the limits, src/tracks.stet takes the returns again, from
just the fund's file and the benchmark's.

**Judging and printing.** src/comparison.stet measures every fund over every period, and
src/risk.stet keeps the results. src/limits.stet gives each verdict from just what's in
src/evidence.stet, and src/report.stet lays out the text.

**Tests.** A module's tests are beside it, in a .tests file. src/end_to_end/ has those that run the
whole command, with a file for each subject, and the scripts in test/ run the built program.
NOTES.md has the rules that the code's comments cite by number.
