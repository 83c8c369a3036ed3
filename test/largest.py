#!/usr/bin/env python3
"""Runs the built program on a price for every date that it accepts, 3.65 million in each file.
It checks the figures against a plain scan, the verdicts beside a stale fund, the verdict on a fund
that stops while it's down, and the rounding of long closes."""
import calendar
import math
import os
import random
import subprocess

dates = [
    f"{year:04}-{month:02}-{day:02}"
    for year in range(10_000)
    for month in range(1, 13)
    for day in range(1, calendar.mdays[month] + (month == 2 and calendar.isleap(year)) + 1)
]

# Prices are in cents, and are drawn toward $1,000. The holding alternates between 2 and 3 shares.
rng = random.Random(1)
market, worth = [], []
market_level = own_level = 0.0
shares = 2
with open("market.csv", "w") as market_file, open("fund.csv", "w") as fund_file:
    market_file.write("date,close\n")
    fund_file.write("date,close,split\n")
    for row, date in enumerate(dates):
        market_level = 0.999 * market_level + 0.02 * (rng.random() - 0.5)
        own_level = 0.999 * own_level + 0.02 * (rng.random() - 0.5)
        split = ""
        if row % 10_007 == 5:
            split, shares = f"{5 - shares}:{shares}", 5 - shares

        index = int(100_000 * math.exp(market_level))
        close = int(200_000 * math.exp(1.3 * market_level + own_level) / shares)
        market_file.write(f"{date},{index // 100}.{index % 100:02}\n")
        fund_file.write(f"{date},{close // 100}.{close % 100:02},{split}\n")
        market.append(index)
        worth.append(close * shares)


def worst_decline(first, last):
    high = peak = trough = first
    for row in range(first, last + 1):
        if worth[row] >= worth[high]:
            high = row
        if worth[row] * worth[peak] < worth[trough] * worth[high]:
            peak, trough = high, row

    back = next((row for row in range(trough, last + 1) if worth[row] >= worth[peak]), None)
    fall = f"{100 * (1 - worth[trough] / worth[peak]):.2f}% {dates[peak]} {dates[trough]}"
    if back is None:
        return f"fund {fall} not yet {last - trough:,}+ days {last - peak:,}+ days"
    return f"fund {fall} {dates[back]} {back - trough:,} days {back - peak:,} days"


def deviations(values):
    returns = [after / before - 1 for before, after in zip(values, values[1:])]
    mean = math.fsum(returns) / len(returns)
    return [change - mean for change in returns]


def volatility_and_beta(first, last):
    xs, ys = deviations(worth[first : last + 1]), deviations(market[first : last + 1])
    volatility = 100 * math.sqrt(365.25 * math.fsum(x * x for x in xs) / (len(xs) - 1))
    beta = math.fsum(x * y for x, y in zip(xs, ys)) / math.fsum(y * y for y in ys)
    return f"1 fund {volatility:.2f}% {beta:.2f} "


def run(*arguments, benchmark="market.csv", exit_code=0):
    command = [os.environ["PROGRAM"], "-b", benchmark, *arguments]
    outcome = subprocess.run(command, stdout=subprocess.PIPE, text=True)
    assert outcome.returncode == exit_code, outcome
    return outcome.stdout


def check_figures():
    """The worst decline, the volatility and the beta are those that a plain scan finds."""
    periods = [(0, len(dates) - 1), (1_000_003, 2_345_678), (19_000, 21_001), (10_000, 10_200)]
    for first, last in periods:
        report = run("fund.csv", "-n", "1", "-p", f"{dates[first]}..{dates[last]}")
        for expected in worst_decline(first, last), volatility_and_beta(first, last):
            assert expected in " ".join(report.split()), f"expected {expected} in:\n{report}"


def check_stale_fund():
    """A fund with only the first three dates doesn't change another's volatility or beta verdict."""
    with open("stale.csv", "w") as stale_file:
        stale_file.write("date,close\n" + "".join(f"{date},1\n" for date in dates[:3]))

    report = run("fund.csv", "stale.csv", "--max-volatility", "1", "--max-beta", "1", exit_code=1)
    _, _, volatility, beta = volatility_and_beta(0, len(dates) - 1).split()
    assert f"fund   BROKE the volatility limit of 1%: {volatility}\n" in report, report
    assert f"fund   BROKE the beta limit of 1: {beta}\n" in report, report


def check_stopped_fund():
    """A fund that stops while it's down is UNCHECKED just if the benchmark reaches its deadline."""
    # It peaks on the second date, and stops a day before the benchmark does.
    with open("stopped.csv", "w") as stopped_file:
        stopped_file.write("date,close\n")
        stopped_file.writelines(f"{date},{1 + (row == 1)}\n" for row, date in enumerate(dates[:-1]))

    unchecked = f"UNCHECKED: recovery needs prices after {dates[-2]}, when it was still down"
    cases = [(len(dates) - 2, 1, unchecked), (len(dates) - 1, 0, "within the limits")]
    for days, exit_code, verdict in cases:
        report = run("stopped.csv", "--max-recovery", str(days), exit_code=exit_code)
        assert report.endswith(f"stopped  {verdict}\n"), report


def check_long_closes():
    """Closes that are a little under each of the market's give the same report, once rounded."""
    os.mkdir("long")
    with open("long/market.csv", "w") as long_file:
        long_file.write("date,close\n")
        for date, index in zip(dates, market):
            long_file.write(f"{date},{(index - 1) // 100}.{(index - 1) % 100:02}99999950341797\n")

    assert run("fund.csv", "-n", "99", benchmark="long/market.csv") == run("fund.csv", "-n", "99")


check_figures()
check_stale_fund()
check_stopped_fund()
check_long_closes()
