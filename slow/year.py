#!/usr/bin/env python3
"""Times the built program on 200 plots with a year of nights, which takes about twelve minutes.

Usage: slow/year.py PROGRAM

A run may take twice as long as it would with exchanges alone. Nearly all of that time is Python's,
so a run with one sensor stands in for it. A run with gaps may take twice as long as one without.
Trying the layouts with a kept plot may add two minutes.
"""
import contextlib
import os
import sys
import tempfile
import time
from pathlib import Path

os.environ["PROGRAM"] = str(Path(sys.argv[1]).resolve())
sys.dont_write_bytecode = True
sys.path.insert(0, str(Path(__file__).resolve().parent.parent / "test"))
from plain_gaps import with_gaps
from program import here, make_vineyard, move_plots, read_rows, report, write_readings


def timed(count, radio_range, **options):
    start = time.monotonic()
    report(here, count, radio_range, **options)
    seconds = time.monotonic() - start
    print(f"{count} sensors at {radio_range} m, with {options or 'no options'}: {seconds:.0f} s")
    return seconds


with tempfile.TemporaryDirectory() as folder, contextlib.chdir(folder):
    make_vineyard(columns=20, rows=10, nights=365)
    limit = 2 * timed(1, 150)

    # The fourth and the last have too many layouts, and the others have millions to try.
    for count, radio_range in [(6, 150), (14, 60), (3, 2000), (6, 2000), (197, 60), (196, 60)]:
        assert timed(count, radio_range) < limit

    for count, radio_range in [(6, 150), (6, 2000), (197, 60)]:
        assert timed(count, radio_range, keep="F10") < limit

    # This is about as many blanks as there can be without losing plots or nights.
    whole = timed(6, 150)
    rows = read_rows("readings.csv")
    write_readings(with_gaps(rows, 0.4))
    assert timed(6, 150, fill_gaps=True) < 2 * whole

    # There are 19,131,876 ways to a line of 154 relays, which ends at the kept plot.
    write_readings(rows)
    move_plots((60 * (at + 1), 0) for at, width in enumerate([4] + [3] * 14 + [1] * 154) for _ in range(width))
    assert timed(169, 60, keep="J20") < timed(169, 60) + 120
