# Reviews

## 2027-01-07, of commit 1ea3e90

**No bug found.**

### What was tried
- About 12,000 generated reports were compared, line by line, with a separate scan in Python's exact
  fractions. They mixed ties, splits, dividends, Adj Close, long closes, rows with no price, missing
  dates, row and column orders, several periods, and all three rankings and four limits. Only two
  differed, each in a beta against a benchmark that moved by about one part in 10^15.
- 70,000 damaged files were each read from disk and through a pipe, so by both readers. The two
  always gave the same report or refusal, and nothing panicked.
- By hand: odd numbers, dates, headers, line endings, file names and options, the same file twice,
  links, the report piped back in, a full disk, and a file replaced or rewritten during the run.
- Size: 3.65 million dates, half or nearly all with no price, took under 2 s, and 1,000 funds with
  monthly dividends over 77 periods took 4 s. The slowest run took 33 s, for 1,000 funds that pay
  daily and sink for 40 years.

### For the owner to decide
These follow the rules as they're written, but could mislead a member.

1. **A fund whose prices stop while it's down can pass the recovery limit.** Take closes of 100 on
   2020-01-01 and 90 on 01-02, and `null` on 01-03, 01-06 and 01-07. With `--max-recovery 3
   -p 2020-01-01..2020-01-07` it's "within the limits", with exit code 0. Yet if it's back at 100 on
   01-07, it BROKE the limit. A suspended fund looks like this. Should it be UNCHECKED?
2. **A download that's cut off in its last cell is accepted.** README.md warns of this for a close,
   but it goes for a split or a dividend too. After a close of 100, `2020-01-03,600,1:10` is a 40%
   fall that breaks `--max-decline 25`. Cut to `2020-01-03,600,1:1`, it's "within the limits". And
   after 102, `2020-01-03,51,2:1` cut to `2020-01-03,51,` shows the split as a 50% loss. Should a
   last line with no line ending get a warning?
3. **An empty Adj Close hides a close that's there.** Under `date,close,adj close`, take
   `2020-01-02,101,101` and then `2020-01-03,40,`. By price that breaks `--max-decline 25`, at
   60.40%. With `--total-return` the fund is "within the limits". The ticket says that the Adj Close
   decides. Should a row that has only the other close be refused?
4. **A split on a row with no price counts again if the next row repeats it.** After a close of 100,
   `2020-01-02,,2:1` and `2020-01-03,50,2:1` give a Return of 100.00%. A member could write both,
   since README.md says to put a split on the first date that has the new price. This bears on the
   open question in NOTES.md.
5. **Dividends that the closes already include count twice,** as README.md warns. Closes of 100 and
   100, with a dividend of 5, give a Return of 5.00% and no notice.
6. **An exact half doesn't always print the same way.** A fall from 200 to 197.99 is 1.005% and
   prints as 1.00%, while one to 149.99 is 25.005% and prints as 25.01%. No rank or verdict changes.
