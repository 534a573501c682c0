#!/usr/bin/env python3
"""Times the built program on the most layouts that fifty plots allow, an awkward vineyard and gaps.

It counts the processor's time, since the other scripts run beside this one.
"""
import os
import resource
import subprocess
import sys
from pathlib import Path

sys.dont_write_bytecode = True
from plain_gaps import with_gaps

examples = Path(__file__).resolve().parent.parent / "examples"


def run(folder, count, radio_range, *options, max_seconds=10):
    """Returns whether the program found too many layouts."""
    command = [os.environ["PROGRAM"], folder / "plots.csv", folder / "readings.csv", *options]
    command += ["--sensors", str(count), "--range", str(radio_range)]
    before = resource.getrusage(resource.RUSAGE_CHILDREN).ru_utime
    report = subprocess.run(command, check=True, stdout=subprocess.PIPE, encoding="utf-8").stdout
    seconds = resource.getrusage(resource.RUSAGE_CHILDREN).ru_utime - before
    assert seconds < max_seconds, (count, radio_range, seconds)
    return "too many layouts" in report


for count in [6, 48]:
    for radio_range in [60, 150, 250, 1000]:
        assert not run(examples, count, radio_range), (count, radio_range)

assert run(examples, 7, 1000)

# Only the layouts with a kept plot count. These are 13,983,816 for 7 sensors, and 85,900,584 for 8.
assert not run(examples, 6, 1000, "--keep", "E1") and not run(examples, 48, 1000, "--keep", "E1")
assert not run(examples, 7, 1000, "--keep", "E1", max_seconds=60)
assert run(examples, 8, 1000, "--keep", "E1")

# The ticket's vineyard, and a far corner that few of a great many layouts get to.
assert not run(examples.parent / "src/cases/far_corner", 10, 90, "--keep", "A1")
assert not run(examples, 18, 60, "--keep", "E10", max_seconds=60)

# A block of 30 plots and two long lines. Counting these took minutes when the lines came last.
subprocess.run([sys.executable, examples / "make_vineyard.py", "20", "10", "4", "2"], check=True)
heading, *rows = Path("plots.csv").read_text().splitlines()
places = [(60 * (at % 5) - 180, 60 * (at // 5) + 40) for at in range(30)]
places += [(0, -60 * at) for at in range(1, 86)] + [(60 * at, -60) for at in range(1, 86)]
moved = [f"{row.split(',')[0]},{east},{north}" for row, (east, north) in zip(rows, places, strict=True)]
Path("plots.csv").write_text("\n".join([heading, *moved]))
assert run(Path.cwd(), 188, 60, max_seconds=30)

# So many nights that a pass over them for each blank would take seconds. This takes a tenth of one.
subprocess.run([sys.executable, examples / "make_vineyard.py", "5", "1", "40000", "2"], check=True)
heading, *rows = (line.split(",") for line in Path("readings.csv").read_text().splitlines())
Path("readings.csv").write_text("\n".join(",".join(row) for row in [heading, *with_gaps(rows, 0.25)]))
assert not run(Path.cwd(), 2, 150, "--fill-gaps", max_seconds=1)
