#!/usr/bin/env python3
"""Times the built program on fifty funds with 40 years of daily prices, and monthly or daily
dividends, and compares the first fund's figures with a plain scan in 200-digit decimals."""
import datetime
import decimal
import math
import os
import random
import subprocess
import time

decimal.getcontext().prec = 200
rng = random.Random(1)
every_day = (datetime.date(1986, 1, 1) + datetime.timedelta(day) for day in range(14_610))
dates = [date for date in every_day if date.weekday() < 5]


def write(name, rows_apart):
    """Writes a fund that pays 4.5% a year, and returns its closes and dividends."""
    price, rows = rng.uniform(20, 200), []
    for row in range(len(dates)):
        paid = price * 0.045 * rows_apart / 261 if row % rows_apart == 0 else 0
        price = price * math.exp(rng.gauss(0.0002, 0.008)) - paid
        rows.append((f"{price:.4f}", f"{paid:.8f}" if paid else ""))

    with open(name, "w") as file:
        file.write("date,close,dividend\n")
        file.writelines(f"{date},{close},{paid}\n" for date, (close, paid) in zip(dates, rows))
    return [(decimal.Decimal(close), decimal.Decimal(paid or 0)) for close, paid in rows]


def plain_figures(rows):
    worth = [decimal.Decimal(1)]
    for (previous, _), (close, paid) in zip(rows, rows[1:]):
        worth.append(worth[-1] * (close + paid) / previous)

    high = peak = trough = 0
    for row, value in enumerate(worth):
        if value >= worth[high]:
            high = row
        if value / worth[high] < worth[trough] / worth[peak]:
            peak, trough = high, row

    back = next((dates[row] for row in range(trough, len(worth)) if worth[row] >= worth[peak]), "not yet")
    fall = f"{100 * (1 - worth[trough] / worth[peak]):.2f}%"
    per_year = float(worth[-1]) ** (365 / (dates[-1] - dates[0]).days) - 1
    return (
        f" {fall} {100 * (worth[-1] - 1):.2f}% {100 * per_year:.2f}% ",
        f" fund0 {fall} {dates[peak]} {dates[trough]} {back} ",
    )


names = [f"fund{number}.csv" for number in range(50)]
limits = "--max-volatility 25 --max-beta 1.3 --max-decline 90 --max-recovery 14610".split()
for label, rows_apart in ("monthly", 21), ("daily", 1):
    write("market.csv", rows_apart)
    funds = [write(name, rows_apart) for name in names]
    command = [os.environ["PROGRAM"], "--total-return", *limits, "-b", "market.csv", *names]
    start = time.perf_counter()
    report = subprocess.run(command, check=True, stdout=subprocess.PIPE, text=True).stdout
    seconds = time.perf_counter() - start
    print(f"{label} dividends: {seconds:.2f} s")
    assert label == "daily" or seconds < 5
    for expected in plain_figures(funds[0]):
        assert expected in " ".join(report.split()), f"expected {expected} in:\n{report}"
