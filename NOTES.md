# Notes

## Rules that must always hold
Comments in the code cite these by number.

1. The worst decline has the same dates that a plain scan of the prices would give.
2. A decline's peak comes before its trough.
3. A declared share split never counts as a loss, or as a gain.
4. Funds are ranked only over dates that they all cover.
5. A fund has recovered on the first date that it's back at its peak, and no sooner.
6. A fund is never shown as within the club's limits if it broke one, or if it's still down when its
   prices stop and the benchmark reached its recovery deadline in the period.
7. No fund's verdict depends on the report's other funds. Whether it broke the decline limit or the
   recovery limit depends only on its own file, the period and that limit, so not on the benchmark
   either.
8. A file with long closes, if it's accepted, gives the same report as that file with its closes
   rounded to 8 places.
9. With `--total-return`, each dividend counts exactly once, and rules 1 to 8 hold exactly of the
   holding whose dividends are reinvested. A price that drops by just its dividend is neither a loss
   nor a gain, whatever dates the other files have.
10. Without `--total-return`, the dividend and Adj Close columns are ignored.
11. No price is ever made up for a row that has none: not 0, and not the close before it. Its date
    isn't one that the file covers.

## Other rules

### The report
- A fund is named after its file, without ".csv", or by its whole path if two files share a name.
- Beta ranks by its size.
- No price outside a period changes its report, so a recovery after its end doesn't count.
- Volatility and beta need three dates, and beta needs a benchmark whose return varies on them.
  Otherwise the table has n/a, or the limit is UNCHECKED, each by its own dates.

### The limits
- They apply to each period, and not to the benchmark.
- A figure that's exactly at its limit is within it. A decline is compared exactly, and volatility
  and beta to 9 decimal places, though all three are printed to 2.
- A fund that's still down on the last day that the recovery limit allows has broken it.

### Refusing a run
- Any bad row or repeated date refuses the whole run, even outside the period, and no report is
  printed. With `--total-return` so does a bad dividend. Of several bad files, the benchmark is the
  one named, or else the first on the command line. A file with no prices and a repeated date is
  refused for the date.
- A period with fewer than two shared dates is refused.
- A Return that's too large for a float, above about 1e308%, refuses the run. So do returns too
  large to measure on the dates of the tables, or of a beta limit.
- A column whose name only contains "split", such as "Stock Splits", is refused unless the file is
  read by its Adj Close. Two columns with the same name are refused even then.
- A line break is a line feed or a CR, and is refused in the header and in an ignored column too.

### Rows with no price
- Such a row still needs a cell for each column. A split or a dividend of `null` is none there, but
  is refused on a row that has a price. Any other bad one is refused on both.
- When splits are carried to the next price they multiply, and a dividend is kept as cash until that
  close. The run is refused if a later split leaves such a dividend with more than 8 decimal places
  for each new share, or if they add up to more than one row could declare. Before the file's first
  price or after its last, they change nothing.

### Rounding
- Any NEW:OLD in the split column stops a file's closes from being rounded, even 1:1, outside the
  period or on a row with no price. A dividend doesn't, and buys shares at the rounded close.
- Zeros after the eighth decimal place need no rounding, so they're accepted in any close or
  dividend. A dividend of -0 is 0.
