"""Times programs on the screen that make_screen.py wrote, and checks that their reports agree:
python3 slow/time_screen.py FOLDER PROGRAM..."""
import hashlib
import os
import statistics
import subprocess
import sys
import time

programs = [os.path.abspath(path) for path in sys.argv[2:]]
os.chdir(sys.argv[1])


def run(program, arguments):
    """Returns the milliseconds, the peak megabytes and what the program answered."""
    with open("report.txt", "w+b") as report:
        start = time.perf_counter()
        _, status, usage = os.wait4(subprocess.Popen([program, *arguments], stdout=report).pid, 0)
        elapsed = time.perf_counter() - start
        report.seek(0)
        digest = hashlib.file_digest(report, "sha256").digest()

    os.remove("report.txt")
    return 1000 * elapsed, usage.ru_maxrss / 1024, (status, digest)


for load, count in ("whole", 21), ("periods", 7):
    with open(f"{load}.args") as file:
        arguments = file.read().split()

    rounds = [[run(program, arguments) for program in programs] for _ in range(count)]
    assert len({answer for runs in rounds for _, _, answer in runs}) == 1, "the reports differ"
    for program, runs in zip(programs, zip(*rounds)):
        times, sizes, _ = zip(*runs)
        name = os.path.basename(program)
        print(f"{load:8}{name:12}{statistics.median(times):8.1f} ms{max(sizes):7.0f} MB")
