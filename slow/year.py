#!/usr/bin/env python3
"""Times the built program on 200 plots with a year of nights, which takes about twelve minutes.

Usage: slow/year.py PROGRAM

A run may take twice as long as it would with exchanges alone. Nearly all of that time is Python's,
so a run with one sensor stands in for it. A run with gaps may take twice as long as one without.
Trying the layouts with a kept plot may add two minutes.
"""
import csv
import subprocess
import sys
import tempfile
import time
from pathlib import Path

program = Path(sys.argv[1]).resolve()
project = Path(__file__).resolve().parent.parent
make_vineyard = project / "examples/make_vineyard.py"
sys.dont_write_bytecode = True
sys.path.insert(0, str(project / "test"))
from plain_gaps import with_gaps


def timed(folder, count, radio_range, *options):
    command = [program, "plots.csv", "readings.csv", "--sensors", str(count), "--range", str(radio_range), *options]
    start = time.monotonic()
    subprocess.run(command, check=True, cwd=folder, stdout=subprocess.DEVNULL)
    seconds = time.monotonic() - start
    print(f"{' '.join(command[3:])}: {seconds:.0f} s")
    return seconds


with tempfile.TemporaryDirectory() as folder:
    subprocess.run([sys.executable, make_vineyard, "20", "10", "365", "2"], check=True, cwd=folder)
    limit = 2 * timed(folder, 1, 150)

    # The fourth and the last have too many layouts, and the others have millions to try.
    for count, radio_range in [(6, 150), (14, 60), (3, 2000), (6, 2000), (197, 60), (196, 60)]:
        assert timed(folder, count, radio_range) < limit

    for count, radio_range in [(6, 150), (6, 2000), (197, 60)]:
        assert timed(folder, count, radio_range, "--keep", "F10") < limit

    # This is about as many blanks as there can be without losing plots or nights.
    whole = timed(folder, 6, 150)
    readings = Path(folder) / "readings.csv"
    heading, *rows = csv.reader(readings.read_text().splitlines())
    readings.write_text("".join(",".join(row) + "\n" for row in [heading, *with_gaps(rows, 0.4)]))
    assert timed(folder, 6, 150, "--fill-gaps") < 2 * whole

    # There are 19,131,876 ways to a line of 154 relays, which ends at the kept plot.
    subprocess.run([sys.executable, make_vineyard, "20", "10", "365", "2"], check=True, cwd=folder)
    plots = Path(folder) / "plots.csv"
    heading, *rows = plots.read_text().splitlines()
    easts = [60 * (at + 1) for at, width in enumerate([4] + [3] * 14 + [1] * 154) for _ in range(width)]
    moved = [f"{row.split(',')[0]},{east},0" for row, east in zip(rows, easts, strict=True)]
    plots.write_text("\n".join([heading, *moved]))
    assert timed(folder, 169, 60, "--keep", "J20") < timed(folder, 169, 60) + 120
