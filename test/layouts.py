#!/usr/bin/env python3
"""Runs the built program's vector readers on files of several chunks, in many layouts. Each report
has to match that for the same cells in quotes, which only the CSV library reads."""
import datetime
import itertools
import math
import os
import random
import subprocess

rng = random.Random(1)
dates = [str(datetime.date(1990, 1, 1) + datetime.timedelta(day)) for day in range(6000)]
headers = ["date,close,split", "date,open,high,low,close,volume,split", "volume,split,close,date"]
for folder in "plain", "quoted":
    os.mkdir(folder)

names = []
for header, places, ending, order in itertools.product(headers, (0, 2, 4, 8), ("\n", "\r\n"), (1, -1)):
    close, rows = 10 ** rng.randrange(2, 6), []
    for date in dates:
        is_split = rng.random() < 0.0005
        close = max(close * math.exp(rng.gauss(0, 0.01)) * (2 / 3 if is_split else 1), 1)
        cells = {"date": date, "split": "3:2" * is_split, "volume": str(10 ** rng.randrange(8))}
        if rng.random() > 0.001:
            rows.append([cells.get(name, f"{close:.{places}f}") for name in header.split(",")])

    names.append(f"{len(names)}.csv")
    for folder, quote in ("plain", ""), ("quoted", '"'):
        with open(f"{folder}/{names[-1]}", "w", newline="") as file:
            file.write(header + ending)
            for row in rows[::order]:
                file.write(",".join(quote + cell + quote for cell in row) + ending)

options = "--max-decline 20 --max-recovery 200 -n 9 -p .. -p 1995-01-01..1996-06-30 -b".split()
command = [os.environ["PROGRAM"], *options, *names]
plain, quoted = (subprocess.run(command, cwd=folder, capture_output=True) for folder in ("plain", "quoted"))
assert plain.returncode == quoted.returncode == 1, plain.stderr
assert plain.stdout == quoted.stdout

# A pipe can only be read once.
with open("plain/1.csv", "rb") as file:
    command = [os.environ["PROGRAM"], "-b", "plain/0.csv", "/dev/stdin"]
    from_file = subprocess.run(command, stdin=file, capture_output=True, check=True)
    file.seek(0)
    from_pipe = subprocess.run(command, input=file.read(), capture_output=True, check=True)

assert from_pipe.stdout == from_file.stdout
