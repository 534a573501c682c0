#!/usr/bin/env python3
"""Times the built program on the most layouts that fifty plots allow, and on an awkward vineyard.

It counts the processor's time, since the other scripts run beside this one.
"""
import os
import resource
import subprocess
import sys
from pathlib import Path

examples = Path(__file__).resolve().parent.parent / "examples"


def run(folder, count, radio_range, max_seconds=10):
    """Returns whether the program found too many layouts."""
    command = [os.environ["PROGRAM"], folder / "plots.csv", folder / "readings.csv"]
    command += ["--sensors", str(count), "--range", str(radio_range)]
    before = resource.getrusage(resource.RUSAGE_CHILDREN).ru_utime
    report = subprocess.run(command, check=True, stdout=subprocess.PIPE, encoding="utf-8").stdout
    seconds = resource.getrusage(resource.RUSAGE_CHILDREN).ru_utime - before
    assert seconds < max_seconds, (count, radio_range, seconds)
    return "too many layouts" in report


for count in [6, 48]:
    for radio_range in [60, 150, 250, 1000]:
        assert not run(examples, count, radio_range), (count, radio_range)

assert run(examples, 7, 1000)

# A block of 30 plots and two long lines. Counting these took minutes when the lines came last.
subprocess.run([sys.executable, examples / "make_vineyard.py", "20", "10", "4", "2"], check=True)
heading, *rows = Path("plots.csv").read_text().splitlines()
places = [(60 * (at % 5) - 180, 60 * (at // 5) + 40) for at in range(30)]
places += [(0, -60 * at) for at in range(1, 86)] + [(60 * at, -60) for at in range(1, 86)]
moved = [f"{row.split(',')[0]},{east},{north}" for row, (east, north) in zip(rows, places, strict=True)]
Path("plots.csv").write_text("\n".join([heading, *moved]))
assert run(Path.cwd(), 188, 60, max_seconds=30)
