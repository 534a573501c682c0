#!/usr/bin/env python3
"""Runs the built program on whole vineyards, with several values of every option but --fill-gaps and --keep."""
import sys

sys.dont_write_bytecode = True
from program import examples, here, make_small_vineyard, make_vineyard, run, write_rows
from trial import Trial

usual = Trial(examples, 6, 150).check()
old_missed, new_missed = (usual.counts(sites, usual.held_back).missed for sites in (usual.old, usual.new))
assert new_missed < old_missed / 2, (old_missed, new_missed)

# The order of the readings' rows and columns changes nothing.
write_rows("reordered.csv", [reversed(row) for row in [["date", *usual.names], *reversed(usual.rows)]])
assert usual.run("reordered.csv") == usual.report

# A report that can't be written is a failure.
with open("/dev/full", "w") as full:
    lost = run(examples, 6, 150, stdout=full)
assert lost.returncode == 3, lost
assert lost.stderr == "frost-sensors: the output is incomplete: standard output: the disk is full\n", lost

# A short range, an old layout that's cut off from the house, and the fewest and the most sensors.
for count, radio_range in [(6, 75), (3, 100), (1, 1000), (25, 90), (50, 60)]:
    Trial(examples, count, radio_range).check()

# A dearer miss buys fewer misses with more false alarms.
cheap, dear = (Trial(examples, 3, 150, miss_cost=cost).check().check_exchanges() for cost in [1, 1000])
cheap, dear = (trial.counts(trial.new, trial.fitting) for trial in (cheap, dear))
assert dear.missed < cheap.missed and dear.false_alarms > cheap.false_alarms, (cheap, dear)

# Other frost lines, and the most and the fewest nights held back.
Trial(examples, 3, 150, frost=-1.5, miss_cost=2, hold_every=2).check().check_exchanges()
Trial(examples, 6, 120, frost=2.25, hold_every=31).check()

# A vineyard that's small enough for Python to try every layout.
make_small_vineyard()
for count, radio_range, miss_cost in [(3, 1000, 1), (4, 125, 5), (7, 60, 5), (12, 60, 2)]:
    Trial(here, count, radio_range, miss_cost=miss_cost).check().check_cheapest()

# Four times as many plots as the vineyard has, and twice as many sensors.
make_vineyard(columns=20, rows=10, nights=76)
Trial(here, 12, 200).check()
