#!/usr/bin/env python3
"""Times the built program on the most layouts that fifty plots allow, an awkward vineyard and gaps.

It counts the processor's time, since the other scripts run beside this one.
"""
import resource
import sys

sys.dont_write_bytecode = True
from plain_gaps import with_gaps
from program import examples, here, make_vineyard, move_plots, project, read_rows, report, write_readings


def has_too_many(folder, count, radio_range, max_seconds=10, **options):
    """Times a run, and returns whether it found too many layouts."""
    before = resource.getrusage(resource.RUSAGE_CHILDREN).ru_utime
    text = report(folder, count, radio_range, **options)
    seconds = resource.getrusage(resource.RUSAGE_CHILDREN).ru_utime - before
    assert seconds < max_seconds, (count, radio_range, seconds)
    return "too many layouts" in text


for count in [6, 48]:
    for radio_range in [60, 150, 250, 1000]:
        assert not has_too_many(examples, count, radio_range), (count, radio_range)

assert has_too_many(examples, 7, 1000)

# Only the layouts with a kept plot count. These are 13,983,816 for 7 sensors, and 85,900,584 for 8.
assert not has_too_many(examples, 6, 1000, keep="E1") and not has_too_many(examples, 48, 1000, keep="E1")
assert not has_too_many(examples, 7, 1000, keep="E1", max_seconds=60)
assert has_too_many(examples, 8, 1000, keep="E1")

# In each of these, few of a great many layouts get to the far corner that's kept.
assert not has_too_many(project / "src/cases/far_corner", 10, 90, keep="A1")
assert not has_too_many(examples, 18, 60, keep="E10", max_seconds=60)

# A block of 30 plots and two long lines. Counting these took minutes when the lines came last.
make_vineyard(columns=20, rows=10, nights=4)
places = [(60 * (at % 5) - 180, 60 * (at // 5) + 40) for at in range(30)]
places += [(0, -60 * at) for at in range(1, 86)] + [(60 * at, -60) for at in range(1, 86)]
move_plots(places)
assert has_too_many(here, 188, 60, max_seconds=30)

# So many nights that a pass over them for each blank would take seconds. This takes a tenth of one.
make_vineyard(columns=5, rows=1, nights=40_000)
write_readings(with_gaps(read_rows("readings.csv"), 0.25))
assert not has_too_many(here, 2, 150, fill_gaps=True, max_seconds=1)
