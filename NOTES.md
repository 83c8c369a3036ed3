# Notes

## Open questions
- **Is a recovery timed from the peak or from the trough?** The report shows both. The limit counts
  from the peak, since from the trough, a fund that has sunk for ten years and is still sinking
  would have waited no time at all.
- **What are "dates they all cover"?** Here, the dates on which every fund and the benchmark has a
  price. So a hole in one file takes those dates out of every fund's figures, and the report says
  how many. The decline and recovery limits still see each fund's own prices in such holes.
- **Does a recovery after the period's end count?** Not here: no price outside a period changes its
  report.
- **Should a close with more than 8 decimal places be rounded?** It's refused, as is one above
  90,000,000. Within those bounds a vector lane holds each price exactly, and rounding could turn a
  split into a tiny loss. Some exports have longer prices, and have to be rounded first.
- **Should a file whose last line has no line ending be refused?** It's accepted, since many exports
  end so. But then a download that's cut off in its last close, from 103 to 1, reads as a crash.
- **Should daily prices always be scaled by 252 returns a year?** Here it's by the period's own
  rate, which suits any spacing. Monday to Friday has no weekend, so its volatility is 20% higher.

## Rules that must always hold
1. The worst decline has the same dates that a plain scan of the prices would give.
2. A decline's peak comes before its trough.
3. A declared share split never counts as a loss, or as a gain.
4. Funds are ranked only over dates that they all cover.
5. A fund has recovered on the first date that it's back at its peak, and no sooner.
6. A fund that broke one of the club's limits is never shown as within them.
7. Whether a fund broke the decline limit or the recovery limit depends only on its own file, the
   period and that limit, and never on the benchmark or the other funds.

## Other rules
- A figure that's exactly at its limit is within it. A decline is compared exactly, and volatility
  and beta to 9 decimal places, though all three are printed to 2.
- A fund that's still down on the last day that the recovery limit allows has broken it.
- Limits apply to each period, and not to the benchmark. Those on volatility and beta go by the
  shared dates.
- Funds that tie share a rank, and keep the order that they were named in. Beta ranks by its size.
- A period with fewer than two shared dates is refused. Volatility and beta need three, and beta
  needs a benchmark whose return varies. Otherwise they're n/a, and a limit on them is UNCHECKED.
- Any bad row, empty close or repeated date refuses the whole run, and no report is printed. Of
  several bad files, the benchmark is the one named, or else the first on the command line.
- A column whose name only contains "split", such as "Stock Splits", is refused and not ignored.
- A fund is named after its file, without ".csv", or by its whole path if two files share a name.
