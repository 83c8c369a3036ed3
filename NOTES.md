# Notes

## Open questions
- **Is a recovery timed from the peak or from the trough?** The report shows both. The limit counts
  from the peak, since from the trough, a fund that has sunk for ten years and is still sinking
  would have waited no time at all.
- **What are "dates they all cover"?** Here, the dates on which every fund and the benchmark has a
  price. So a hole in one file takes those dates out of every fund's figures, and the report says
  how many. The decline and recovery limits still see each fund's own prices in such holes.
- **Does a recovery after the period's end count?** Not here: no price outside a period changes its
  report.

## Rules that must always hold
1. The worst decline has the same dates that a plain scan of the prices would give.
2. A decline's peak comes before its trough.
3. A declared share split never counts as a loss, or as a gain.
4. Funds are ranked only over dates that they all cover.
5. A fund has recovered on the first date that it's back at its peak, and no sooner.
6. A fund that broke one of the club's limits is never shown as within them.
