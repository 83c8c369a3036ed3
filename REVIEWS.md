# Reviews

The owner has settled all eleven cases below. Cases 1, 3, 7 and 10, and the capital gains in case 9,
have been changed as README.md describes. The others stay as they are.

## 2027-01-07, of commit 1ea3e90

**No bug found.**

### What was tried
- About 12,000 generated reports were compared, line by line, with a separate scan in Python's exact
  fractions. They mixed ties, splits, dividends, Adj Close, long closes, rows with no price, missing
  dates, row and column orders, several periods, and all three rankings and four limits. Only two
  differed, each in a beta against a benchmark that moved by about one part in 10^15.
- 70,000 damaged files were each read from disk and through a pipe, so by both readers. The two
  always gave the same report or refusal, and nothing panicked.
- By hand: odd numbers, dates, headers, line endings, file names and options, the same file twice,
  links, the report piped back in, a full disk, and a file replaced or rewritten during the run.
- Size: 3.65 million dates, half or nearly all with no price, took under 2 s, and 1,000 funds with
  monthly dividends over 77 periods took 4 s. The slowest run took 33 s, for 1,000 funds that pay
  daily and sink for 40 years.

### For the owner to decide
These follow the rules as they're written, but could mislead a member.

1. **A fund whose prices stop while it's down can pass the recovery limit.** Take closes of 100 on
   2020-01-01 and 90 on 01-02, and `null` on 01-03, 01-06 and 01-07. With `--max-recovery 3
   -p 2020-01-01..2020-01-07` it's "within the limits", with exit code 0. Yet if it's back at 100 on
   01-07, it BROKE the limit. A suspended fund looks like this. Should it be UNCHECKED?
2. **A download that's cut off in its last cell is accepted.** README.md warns of this for a close,
   but it goes for a split or a dividend too. After a close of 100, `2020-01-03,600,1:10` is a 40%
   fall that breaks `--max-decline 25`. Cut to `2020-01-03,600,1:1`, it's "within the limits". And
   after 102, `2020-01-03,51,2:1` cut to `2020-01-03,51,` shows the split as a 50% loss. Should a
   last line with no line ending get a warning?
3. **An empty Adj Close hides a close that's there.** Under `date,close,adj close`, take
   `2020-01-02,101,101` and then `2020-01-03,40,`. By price that breaks `--max-decline 25`, at
   60.40%. With `--total-return` the fund is "within the limits". The ticket says that the Adj Close
   decides. Should a row that has only the other close be refused?
4. **A split on a row with no price counts again if the next row repeats it.** After a close of 100,
   `2020-01-02,,2:1` and `2020-01-03,50,2:1` give a Return of 100.00%. A member could write both,
   since README.md says to put a split on the first date that has the new price. This bears on the
   open question in NOTES.md.
5. **Dividends that the closes already include count twice,** as README.md warns. Closes of 100 and
   100, with a dividend of 5, give a Return of 5.00% and no notice.
6. **An exact half doesn't always print the same way.** A fall from 200 to 197.99 is 1.005% and
   prints as 1.00%, while one to 149.99 is 25.005% and prints as 25.01%. No rank or verdict changes.

## 2027-01-07, of commit 1515eb9

**No bug found.** The code is as it was in the review above, so this one looked elsewhere.

### What was tried
- About 9,300 runs on long histories, of up to 9,000 rows, were compared with a separate scan in
  Python's exact fractions. They had many tied declines, periods that start or end at a block's
  edge, up to 10,000 declines listed, closes whose decimal places change midway, and runs of blank
  lines. Six differed, each in a beta against a benchmark that moved by about one part in 10^15 or
  less, as above. Of the runs, 500 were under Valgrind, which offers no AVX-512, and none differed.
- 2,048 files put their end, a split, a repeated date or a longer close at the edge of a 64 KB
  chunk. Both readers always gave the same report or refusal.
- The ticket's "the same report as before, and as fast": on a screen of 300 funds, this build and
  that of a4b9868 gave the same bytes, in times within 3% of each other.
- 40,000 funds, 50,000 periods, a limit of 32 open files, 1 to 64 threads, several bad files among
  1,000, named pipes, and an input and an output that each stalled for 200 s.
- Speed with dividends, for seven kinds of fund, including money funds and ones whose value ties
  every day. For fifty funds over 40 years, the whole history took at most 0.5 s. With 360 rolling
  ten-year periods, the slowest kind took 15 s and 780 MB: those that pay daily and sink.

### For the owner to decide
These also follow the written rules, but could mislead a member. The six cases above are still open.

7. **An out-of-date file still clears a fund of the volatility limit.** Against samples/market.csv,
   samples/growth.csv breaks `--max-volatility 15`, at 19.87%. Add a copy of samples/bonds.csv that
   stops at the end of 2019, and growth is "within the limits", at 8.15%, with exit code 0. Only the
   heading shows that 51 of its 60 dates were left out. You chose the shared dates for this limit
   and for beta's. Should the verdict say when it rests on so few of them?
8. **A fall between two periods is in neither.** Take closes of 100 on 2020-12-30 and 12-31, and 60
   on 2021-01-04 and 01-05. With `--max-decline 25 -p 2020-01-01..2020-12-31
   -p 2021-01-01..2021-12-31`, both years are "within the limits", and with `--total-return` both
   have a Return of 0.00%. So a calendar year's Return leaves out its first trading day. Should
   README.md advise starting a period on the last trading day of the one before?
9. **A column that's ignored can change the answer, with no notice.** Under `date,close,ratio`, a
   close of 100 and then `2020-01-02,600,1:10` is "within" `--max-decline 25`, though it's a 40%
   fall. Under `date,close,dividends,capital gains`, 100 and then `2020-01-02,70,1,29` breaks that
   limit with `--total-return`, at 29.00%, though the holder lost nothing. Should a capital gains
   column be counted, or refused as "Stock Splits" is?
10. **Ditto marks in a notes column swallow a row.** Under `date,close,note`, take
    `2020-01-01,100,"`, `2020-01-02,50,"` and `2020-01-03,101,`. As CSV, the second line is part of
    the first one's note, so the 50% fall is lost and the fund is "within" `--max-decline 25`. A
    spreadsheet would quote the marks, so it takes a file that was edited by hand. Should a cell
    that spans lines be refused?
11. **Rounding can hide a fall in a tiny price.** Closes of 0.000000014 and 0.000000005 both round
    to 0.00000001, so a 64% fall shows as "none". You asked for no notice, and no ordinary fund has
    such a price. Should a close be refused if rounding moves it by much?
