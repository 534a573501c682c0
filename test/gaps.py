#!/usr/bin/env python3
"""Runs the built program with --fill-gaps on whole vineyards."""
import shutil
import subprocess
import sys
from pathlib import Path

sys.dont_write_bytecode = True
import plain_gaps
from trial import Trial, project, read_rows, write_rows

examples = project / "examples"
usual = Trial(examples, 6, 150)

# With no blanks, filling them changes nothing.
assert Trial(examples, 6, 150, fill_gaps=True).report == usual.report

# A few blanks, dying thermometers, and so many blanks that nights and plots are lost.
shutil.copy(examples / "plots.csv", "plots.csv")
for share, dead_count, hold_every in [(0.05, 0, 4), (0.1, 12, 3), (0.45, 5, 2)]:
    write_rows("readings.csv", [["date", *usual.names], *plain_gaps.with_gaps(usual.rows, share, dead_count)])
    Trial(Path.cwd(), 4, 150, hold_every=hold_every, fill_gaps=True).check().check_gap_notes()

# In a small vineyard, Python can find the layout that's cheapest by the real readings.
subprocess.run([sys.executable, examples / "make_vineyard.py", "7", "2", "24", "3"], check=True)
columns, rows = [row[0] for row in read_rows("plots.csv")], read_rows("readings.csv")
for seed, share in enumerate([0.1, 0.25, 0.4]):
    write_rows("readings.csv", [["date", *columns], *plain_gaps.with_gaps(rows, share, 3, seed)])
    Trial(Path.cwd(), 3, 200, fill_gaps=True).check().check_gap_notes().check_cheapest()
