# risk-report

Compares funds by how rough the ride was. Given their price histories and a benchmark's, it ranks
them by worst decline, volatility or beta, gives their recovery times, and shows which ones broke
the club's limits.

Build it with `stet build -o tmp/risk-report`, and try it on the made-up prices in samples/:

```
$ tmp/risk-report --benchmark samples/market.csv --max-decline 25 --max-recovery 730 --declines 2 \
    samples/growth.csv samples/balanced.csv samples/bonds.csv
2019-04-30 to 2023-12-31: 57 dates that every file covers
Left out of market: 3 dates that another file lacks
Left out of growth: 3 dates that another file lacks
Left out of balanced: 3 dates that another file lacks

Ranked by worst decline, smoothest first
Rank  Fund                Volatility  Beta  Worst decline
   1  balanced                 8.42%  0.63         13.91%
   2  bonds                    4.52%  0.11         15.43%
   3  growth                  20.27%  1.46         31.43%
      market (benchmark)      12.96%  1.00         22.33%

Worst declines and recovery times
Fund      Decline  Peak        Trough      Recovered   From trough  From peak
balanced   13.91%  2019-12-31  2020-03-31  2021-04-30     395 days   486 days
            8.33%  2021-12-31  2022-06-30  2023-09-30     457 days   638 days
bonds      15.43%  2021-07-31  2023-02-28  not yet       306+ days  883+ days
            6.88%  2019-06-30  2020-03-31  2021-06-30     456 days   731 days
growth     31.43%  2021-12-31  2022-06-30  not yet       549+ days  730+ days
           26.86%  2019-12-31  2020-03-31  2021-04-30     395 days   486 days
market     22.33%  2019-12-31  2020-03-31  2021-05-31     426 days   517 days
           18.09%  2021-12-31  2022-08-31  2023-11-30     456 days   699 days

The club's limits
balanced  within the limits
bonds     BROKE the recovery limit of 730 days: 883+ days from 2021-07-31, and still down
growth    BROKE the decline limit of 25%: 31.43% from 2021-12-31 to 2022-06-30
growth    BROKE the recovery limit of 730 days: 730+ days from 2021-12-31, and still down
```

| Option | Meaning |
|-|-|
| `-b`, `--benchmark FILE` | The market's prices. Required |
| `-p`, `--period FIRST..LAST` | Report on these dates, as in `2020-01-01..2020-12-31` or `2022-01-01..`. Repeat it for several reports |
| `--rank-by NAME` | `decline` (the default), `volatility` or `beta` |
| `-n`, `--declines N` | How many of each fund's declines to list, 3 by default |
| `--max-volatility PERCENT` | Limit the yearly volatility |
| `--max-beta BETA` | Limit beta in either direction, so that -2 breaks a limit of 1.5 |
| `--max-decline PERCENT` | Limit the worst decline |
| `--max-recovery DAYS` | Limit the calendar days from any peak until it's regained |

It exits with 0 if every fund is within the limits, 1 if a limit was broken or couldn't be checked,
2 for bad input, and 3 if the report couldn't be written.

## Price files

Each file is CSV with a `date` and a `close` column, and a `split` column if it needs one. Rows may
come in any order, and other columns are ignored.

```
date,close,split
2021-05-31,129.12,
2021-06-30,46.31,3:1
2021-07-31,46.33,
```

A split is NEW:OLD, on the first row that has the new price, so a reverse split looks like `1:10`.
Don't declare one that the closes are already adjusted for. A close is above 0 and at most
90,000,000, with up to 8 decimal places. Dividends aren't counted unless the closes include them.

## The figures

Funds are ranked over the dates on which every file has a price.

- **Volatility** is the sample standard deviation of the simple returns between those dates. It's
  scaled to a year by how many returns a year the period has, so prices may be daily or monthly.
- **Beta** is those returns' covariance with the benchmark's, over the benchmark's variance.
- **A decline** runs from a high until the fund is back at it, and its depth is the part of that
  high that was lost at the trough. A tie goes to the first trough, and the last peak before it.

The decline and recovery limits also see a fund's own prices between the shared dates, so a hole
in another file can't hide a crash from them.

## How it works

A history is cut into blocks of 64 rows. src/kernel.stet finds the high, low and deepest fall of
eight blocks at once, one in each vector lane. src/summary.stet joins two such summaries, and
src/blocks.stet joins those of a period, and skips blocks by their highs to find a recovery. Falls
are compared exactly, even across splits (src/history.stet). src/moments.stet sums the returns and
their products in vector lanes.

On four cores, 500 funds with 50 years of daily prices each took 0.2 s. A fund and a benchmark with
a price for every possible date, 3.65 million each, took 0.3 s and 375 MB. Most of that is reading
the CSV. The kernel takes 1.5 ns a row, against 12 ns for joining a row at a time. Exactness costs
more as splits pile up: 1,000 in one fund took 0.1 s, and 10,000 took 7 s.

## What's proved, and what's tested

Proved, for every history:
- A holding's shares change by each declared split and by nothing else, so a price that moves only
  by its split is neither a loss nor a gain. Leaving dates out doesn't change its value on the rest.
- Joining two correct summaries gives the correct summary of both stretches.
- If the blocks' summaries are correct, a period's worst decline is the deepest between any two of
  its rows, with ties broken as above, and its peak's row comes before its trough's. On the same
  condition, each decline's recovery is the first row that's back at its peak, if the period has one.
- A file's rows are put in order of date, and none is lost in doing so.
- Every file has a price on each date that's chosen for the ranking. For files in order of date, no
  such date is missed, and a period selects just the dates inside it.

Checked on every run: each reported peak's date is before its trough's.

Only tested:
- That the blocks' summaries, which the vector kernel makes, are correct. They're compared with a
  plain scan on generated histories that have ties, splits and prices at the limit.
- Returns, volatility and beta, which are in floating point.
- That the list of declines is complete and has the right troughs, the ranking and the limits.
- Reading CSV, passing the right values from one part to the next, and the printed report.
  test/largest.py compares that with a plain scan in Python, on the longest files.
