#!/usr/bin/env python3
"""Runs the built program with --keep on whole vineyards."""
import itertools
import shutil
import sys

sys.dont_write_bytecode = True
from program import examples, here, make_small_vineyard, read_rows, run, write_plots, write_readings
from trial import Trial

misses_more = "misses more frosts on the fitting nights than the old layout"


def keeping(usual, name, *, has_too_many_layouts):
    """Runs `usual` again with a kept plot, which may change nothing about the old layout."""
    trial = Trial(usual.folder, usual.count, usual.range, keep=name, **usual.options).check()
    assert trial.report[2].startswith(f"New layout, keeping {name}\n"), trial.report
    assert trial.report[:2] == usual.report[:2], trial.report
    for table in [3, 4]:
        assert trial.report[table].splitlines()[:2] == usual.report[table].splitlines()[:2], trial.report

    # Only the layouts with the plot count, so keeping it can remove this note, and never add it.
    assert trial.has_too_many_layouts() == has_too_many_layouts, trial.report
    return trial


def check_refused(usual, name, reason):
    result = run(usual.folder, usual.count, usual.range, keep=name)
    assert (result.returncode, result.stdout) == (1, ""), result
    assert result.stderr == f"frost-sensors: can't keep {name}: {reason}\n", result


# With too many layouts, no exchange helps, and a plot that was chosen anyway changes no site.
usual = Trial(examples, 8, 1000)
assert usual.has_too_many_layouts(), usual.report
unchosen = next(name for site, name in enumerate(usual.names) if site not in usual.new)
keeping(usual, unchosen, has_too_many_layouts=True).check_exchanges()
assert keeping(usual, usual.names[usual.new[3]], has_too_many_layouts=True).new == usual.new

# Seven plots are moved into a line, so the last takes all seven sensors. Only the rest have too many layouts.
plots = read_rows(examples / "plots.csv")
line = [[name, 0, -1000 * (at + 1)] for at, (name, _, _) in enumerate(plots[-7:])]
write_plots([*plots[:-7], *line])
shutil.copy(examples / "readings.csv", "readings.csv")
usual = Trial(here, 7, 1000)
assert usual.counts(range(43, 50), usual.fitting).missed > usual.counts(usual.old, usual.fitting).missed
assert usual.has_too_many_layouts(), usual.report
check_refused(usual, line[-1][0], f"every layout with it {misses_more}")

# A line of twenty plots never freezes. It leaves ten sensors, and too many layouts, for the thirty that do.
line = [[name, 0, -1000 * (at + 1)] for at, (name, _, _) in enumerate(plots[30:])]
write_plots([*plots[:30], *line])
write_readings(row[:31] + [9] * 20 for row in usual.rows)
check_refused(
    Trial(here, 30, 1000),
    line[-1][0],
    f"there were too many layouts to try them all, and the best that was found with it {misses_more}",
)

# In a small vineyard, Python can try every layout. Each plot gets the cheapest, or the true reason why not.
make_small_vineyard()
write_plots([*read_rows("plots.csv")[:-1], ["B7", 900, 900]])
outcomes = set()
for count, radio_range in [(1, 500), (2, 100), (3, 200), (4, 60)]:
    usual = Trial(here, count, radio_range)
    assert not usual.has_too_many_layouts(), usual.report
    valid = list(filter(usual.reaches_house, itertools.combinations(usual.model.plots, count)))
    for site, name in enumerate(usual.names):
        missed = [usual.counts(sites, usual.fitting).missed for sites in valid if site in sites]
        if site not in usual.fewest_hops(usual.model.plots):
            outcomes.add("out of range")
            check_refused(usual, name, "at this range, it can't be joined to the house")
        elif not missed:
            outcomes.add("too few sensors")
            check_refused(usual, name, f"at this range, joining it to the house takes more than {count} sensors")
        elif min(missed) > usual.max_missed():
            outcomes.add("all miss more")
            check_refused(usual, name, f"every layout with it {misses_more}")
        else:
            outcomes.add("kept")
            keeping(usual, name, has_too_many_layouts=False).check_cheapest()

assert outcomes == {"out of range", "too few sensors", "all miss more", "kept"}, outcomes
