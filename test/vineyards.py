#!/usr/bin/env python3
"""Runs the built program on whole vineyards, and checks its report against the old module alone.

The program scores layouts from a table of sensor and plot pairs. This asks the old module's own
`predict` about each night instead, as the vineyard will once the sensors are in place.
"""
import csv
import math
import os
import re
import subprocess
import sys
from pathlib import Path

project = Path(__file__).resolve().parent.parent
sys.dont_write_bytecode = True
sys.path.insert(0, str(project / "legacy"))
from frost_model import FrostModel


def read_rows(path):
    with open(path, newline="") as file:
        return list(csv.reader(file))[1:]


def run(plots, readings, count, radio_range):
    """Returns the report's paragraphs."""
    command = [os.environ["PROGRAM"], plots, readings, "--sensors", str(count), "--range", str(radio_range)]
    return subprocess.run(command, check=True, stdout=subprocess.PIPE, encoding="utf-8").stdout.split("\n\n")


def cells(paragraph, heading_lines):
    return [re.split(r" {2,}", line) for line in paragraph.splitlines()[heading_lines:]]


def is_held_back(row):
    return int(row[0][-2:]) % 4 == 0


def counts(model, sites, nights):
    """Returns the numbers of frosts, missed frosts and false alarms."""
    outcomes = [
        (low <= 0, round(predicted, 2) <= 0)
        for night in nights
        for low, predicted in zip(night, model.predict({site: night[site] for site in sites}))
    ]
    missed = outcomes.count((True, False))
    return [outcomes.count((True, True)) + missed, missed, outcomes.count((False, True))]


def reaches_house(places, radio_range):
    reached = [(0, 0)]
    for _ in places:
        reached += [a for a in places if a not in reached and any(math.dist(a, b) <= radio_range for b in reached)]
    return all(place in reached for place in places)


def check(folder, count, radio_range):
    """Checks one run. Returns the old and the new layout's misses on the held-back nights."""
    plots, readings = folder / "plots.csv", folder / "readings.csv"
    names = [row[0] for row in read_rows(plots)]
    places = [(float(east), float(north)) for _, east, north in read_rows(plots)]
    rows = read_rows(readings)
    fitting = [[float(low) for low in row[1:]] for row in rows if not is_held_back(row)]
    held_back = [[float(low) for low in row[1:]] for row in rows if is_held_back(row)]
    model = FrostModel(fitting)

    report = run(plots, readings, count, radio_range)
    old, new = ([names.index(row[0]) for row in cells(table, 2)] for table in report[1:3])
    assert old == sorted(model.coldest_sites(count)), report
    assert len(new) == len(set(new)) == count, report
    assert reaches_house([places[site] for site in new], radio_range), report

    for table, nights in zip(report[3:5], [fitting, held_back], strict=True):
        printed = [[int(cell) for cell in row[1:4]] for row in cells(table, 1)]
        assert printed == [counts(model, old, nights), counts(model, new, nights)], report

    is_old_valid = reaches_house([places[site] for site in old], radio_range)
    assert is_old_valid == all(not note.startswith("Some old sites") for note in report[5:]), report
    if is_old_valid:
        assert counts(model, new, fitting)[1] <= counts(model, old, fitting)[1], report

    # With the held-back nights' plots in reverse order, only the last table may change.
    with open("altered.csv", "w", newline="") as file:
        altered = [[row[0], *reversed(row[1:])] if is_held_back(row) else row for row in rows]
        csv.writer(file).writerows([["date", *names], *altered])
    other = run(plots, "altered.csv", count, radio_range)
    assert other[:4] == report[:4], other

    return [counts(model, sites, held_back)[1] for sites in (old, new)]


old_missed, new_missed = check(project / "examples", 6, 150)
assert new_missed < old_missed / 2, (old_missed, new_missed)

# A short range, an old layout that's cut off from the house, and the fewest and the most sensors.
for count, radio_range in [(6, 75), (3, 100), (1, 1000), (25, 90), (50, 60)]:
    check(project / "examples", count, radio_range)

# Four times as many plots as the vineyard has, and twice as many sensors.
subprocess.run([sys.executable, project / "examples/make_vineyard.py", "20", "10", "76", "2"], check=True)
check(Path.cwd(), 12, 200)
