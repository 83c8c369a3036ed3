"""Writes the screen that README.md gives times for: python3 slow/make_screen.py FOLDER [FUNDS]

That's a benchmark and 1,000 funds with 40 years of trading-day prices each, and two files of
arguments, `whole.args` and `periods.args`. In FOLDER, run `risk-report $(cat whole.args)`."""
import datetime
import math
import os
import random
import sys

folder = sys.argv[1]
fund_count = int(sys.argv[2]) if len(sys.argv) > 2 else 1000
years = range(1986, 2026)
rng = random.Random(1)

start, end = datetime.date(years[0], 1, 1), datetime.date(years[-1], 12, 31)
every_day = (start + datetime.timedelta(day) for day in range((end - start).days + 1))
dates = [str(date) for date in every_day if date.weekday() < 5 and rng.random() > 0.035]
market = [rng.gauss(0.0003, 0.011) for _ in dates]


def write(name, beta, noise, is_wide=False, is_newest_first=False, holes=0, splits=0):
    split_rows = rng.sample(range(1, len(dates)), splits)
    missing = rng.sample(range(len(dates)), holes)
    close, lines = rng.uniform(20, 200), []
    for row, date in enumerate(dates):
        close = max(close * math.exp(beta * market[row] + rng.gauss(0, noise)), 0.05)
        split = ""
        if row in split_rows:
            new, old = rng.choice([(2, 1), (2, 1), (3, 1), (3, 2), (1, 10)])
            close, split = close * old / new, f"{new}:{old}"
        elif row in missing:
            continue

        if is_wide:
            first = close * (1 + rng.uniform(-0.01, 0.01))
            high, low = max(first, close) * 1.004, min(first, close) * 0.996
            volume = int(10 ** rng.uniform(4, 7.5))
            lines.append(f"{date},{first:.4f},{high:.4f},{low:.4f},{close:.4f},{volume},{split}\n")
        else:
            lines.append(f"{date},{close:.2f},{split}\n")

    with open(f"{folder}/{name}", "w") as file:
        file.write("date,open,high,low,close,volume,split\n" if is_wide else "date,close,split\n")
        file.writelines(reversed(lines) if is_newest_first else lines)


os.makedirs(folder, exist_ok=True)
write("market.csv", beta=1, noise=0)
names = [f"fund{number:04}.csv" for number in range(fund_count)]
for number, name in enumerate(names):
    write(
        name,
        beta=rng.uniform(0.2, 1.6),
        noise=rng.uniform(0.002, 0.015),
        is_wide=number % 2 == 1,
        is_newest_first=rng.random() < 0.25,
        holes=rng.randint(1, 5) if rng.random() < 0.1 else 0,
        splits=rng.randint(1, 4) if rng.random() < 0.2 else 0,
    )

limits = "--max-volatility 25 --max-beta 1.3 --max-decline 50 --max-recovery 1500"
spans = [(year, year + more) for more in (0, 4) for year in years if year + more in years]
periods = [".."] + [f"{first}-01-01..{last}-12-31" for first, last in spans]
whole = f"-b market.csv {limits} {' '.join(names)}"
with open(f"{folder}/whole.args", "w") as file:
    print(whole, file=file)
with open(f"{folder}/periods.args", "w") as file:
    print(whole, *(f"-p {period}" for period in periods), file=file)
