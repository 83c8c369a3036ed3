# Notes

## Rules that must always hold
1. The worst decline has the same dates that a plain scan of the prices would give.
2. A decline's peak comes before its trough.
3. A declared share split never counts as a loss, or as a gain.
4. Funds are ranked only over dates that they all cover.
5. A fund has recovered on the first date that it's back at its peak, and no sooner.
6. A fund that broke one of the club's limits is never shown as within them.
7. Whether a fund broke the decline limit or the recovery limit depends only on its own file, the
   period and that limit, and never on the benchmark or the other funds.
8. A file with long closes, if it's accepted, gives the same report as that file with its closes
   rounded to 8 places.
9. With `--total-return`, each dividend counts exactly once. A price that drops by just its dividend
   is neither a loss nor a gain, whatever dates the other files have.
10. With it, rules 1 to 8 hold exactly of the holding whose dividends are reinvested.
11. Without it, the dividend and Adj Close columns are ignored.
12. No price is ever made up for a row that has none: not 0, and not the close before it. Its date
    isn't one that the file covers.
13. No fund's verdict depends on the report's other funds.
14. A fund that's still down when its prices stop is never shown as within a recovery limit whose
    deadline the benchmark reached in the period.

## Other rules
- A figure that's exactly at its limit is within it. A decline is compared exactly, and volatility
  and beta to 9 decimal places, though all three are printed to 2.
- A recovery after the period's end doesn't count: no price outside a period changes its report.
- A fund that's still down on the last day that the recovery limit allows has broken it.
- Limits apply to each period, and not to the benchmark.
- Funds that tie share a rank, and keep the order that they were named in. Beta ranks by its size.
- A period with fewer than two shared dates is refused. Volatility and beta need three dates, and
  beta needs a benchmark whose return varies on them. Otherwise the table has n/a, or the limit is
  UNCHECKED, each by its own dates.
- Any bad row or repeated date refuses the whole run, and no report is printed. Of several bad
  files, the benchmark is the one named, or else the first on the command line. With
  `--total-return` so does a bad dividend, even outside the period.
- A row with no price still needs a cell for each column. Its split and dividend may be `null`, which
  is none, but any other bad one is refused. On a row that has a price, `null` is a bad one.
- A split or a dividend on a row with no price counts at the file's next price by date. Splits
  multiply, and a dividend is kept as cash until that close. Before the file's first price or after
  its last, they change nothing.
- That's never rounded. So the run is refused if a later split leaves such a dividend with more than
  8 decimal places for each new share, or if they add up to more than one row could declare.
- A file with no prices and a repeated date is refused for the date.
- Any NEW:OLD in the split column declares a split, even 1:1, outside the period or on a row with no
  price. So that file's closes aren't rounded. Zeros after the eighth place need no rounding, and
  are accepted.
- A column whose name only contains "split", such as "Stock Splits", is refused and not ignored,
  unless the file is read by its Adj Close. Two columns with the same name are refused even then.
- A line break is a line feed or a CR. It's refused in the header and in an ignored column too, since
  it can hide a row from every column.
- A dividend doesn't stop long closes from being rounded, and buys shares at the rounded close. It's
  never rounded itself, but zeros after its eighth place are accepted, and -0 is 0.
- A Return that's too large for a float, above about 1e308%, refuses the run. So do returns too
  large to measure on the dates of the tables, or of a beta limit.
- A fund is named after its file, without ".csv", or by its whole path if two files share a name.
