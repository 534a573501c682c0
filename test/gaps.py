#!/usr/bin/env python3
"""Runs the built program with --fill-gaps on whole vineyards."""
import shutil
import sys

sys.dont_write_bytecode = True
from plain_gaps import with_gaps
from program import examples, here, make_small_vineyard, read_rows, write_readings
from trial import Trial

usual = Trial(examples, 6, 150)

# With no blanks, filling them changes nothing.
assert Trial(examples, 6, 150, fill_gaps=True).report == usual.report

# A few blanks, dying thermometers, and so many blanks that nights and plots are lost.
shutil.copy(examples / "plots.csv", "plots.csv")
for share, dead_count, hold_every in [(0.05, 0, 4), (0.1, 12, 3), (0.45, 5, 2)]:
    write_readings(with_gaps(usual.rows, share, dead_count))
    Trial(here, 4, 150, hold_every=hold_every, fill_gaps=True).check().check_gap_notes()

# In a small vineyard, Python can find the layout that's cheapest by the real readings.
make_small_vineyard()
rows = read_rows("readings.csv")
for seed, share in enumerate([0.1, 0.25, 0.4]):
    write_readings(with_gaps(rows, share, dead_count=3, seed=seed))
    Trial(here, 3, 200, fill_gaps=True).check().check_gap_notes().check_cheapest()
