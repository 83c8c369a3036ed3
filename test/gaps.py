#!/usr/bin/env python3
"""Runs the built program on a row for every date that it accepts, half of them with no price. The
report has to match that for just the other rows, with each split declared on the next of those."""
import calendar
import os
import subprocess

years = [
    [f"{month:02}-{day:02}" for month in range(1, 13) for day in range(1, calendar.monthrange(year, month)[1] + 1)]
    for year in (2001, 2004)
]
dates = [f"{year:04}-{day}" for year in range(10_000) for day in years[calendar.isleap(year)]]

# The holding alternates between 2 and 3 shares.
with open("gaps.csv", "w") as gaps, open("fewer.csv", "w") as fewer:
    gaps.write("date,close,split\n")
    fewer.write("date,close,split\n")
    shares = 2
    for row in range(1, len(dates), 2):
        split = ""
        if row % 10_007 == 5:
            split, shares = f"{5 - shares}:{shares}", 5 - shares

        close = (600_000 + row % 9973 * 6) // shares
        gaps.write(f"{dates[row - 1]},null,{split or 'null'}\n{dates[row]},{close},\n")
        fewer.write(f"{dates[row]},{close},{split}\n")

reports = []
for name in "gaps.csv", "fewer.csv":
    os.replace(name, "fund.csv")
    command = [os.environ["PROGRAM"], "-b", "fund.csv", "fund.csv", "-n", "99"]
    reports.append(subprocess.run(command, check=True, stdout=subprocess.PIPE).stdout)

assert reports[0] == reports[1]
assert b"1,826,212 dates that every file covers" in reports[0]
