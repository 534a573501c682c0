"""Runs the built program on a vineyard, and checks its report against the old module alone.

The program scores layouts from a table of sensor and plot pairs. This asks the old module's own
`predict` about each night instead, as the vineyard will once the sensors are in place.
"""
import itertools
import math
import re
import sys
from collections import namedtuple
from decimal import ROUND_HALF_EVEN, Decimal

import plain_gaps
import program
from program import project, read_rows, write_rows

sys.path.insert(0, str(project / "legacy"))
from frost_model import FrostModel

Counts = namedtuple("Counts", "frosts missed false_alarms mean_error")
defaults = {"frost": 0, "miss_cost": 5, "hold_every": 4}
house = (0, 0)


def cells(paragraph, heading_lines):
    return [re.split(r" {2,}", line) for line in paragraph.splitlines()[heading_lines:]]


def hundredths(number):
    return Decimal(f"{number:.2f}")


class Trial:
    """One run of the program, and what it should have printed. `options` go on its command line."""

    def __init__(self, folder, count, radio_range, **options):
        self.folder, self.count, self.range, self.options = folder, count, radio_range, options
        settings = defaults | options
        self.frost, self.miss_cost, self.hold_every = settings["frost"], settings["miss_cost"], settings["hold_every"]

        all_plots, self.rows = read_rows(folder / "plots.csv"), read_rows(folder / "readings.csv")
        self.columns = [row[0] for row in all_plots]
        self.plots, self.nights = plain_gaps.fill(all_plots, self.rows, self.hold_every)
        self.names = [row[0] for row in self.plots]
        self.places = [(float(east), float(north)) for _, east, north in self.plots]
        self.fitting = [night for night in self.nights if not self.is_held_back(night)]
        self.held_back = [night for night in self.nights if self.is_held_back(night)]
        self.model = FrostModel([night.lows for night in self.fitting])

        self.report = self.run(folder / "readings.csv")
        self.old, self.new = ([self.names.index(row[0]) for row in cells(table, 2)] for table in self.report[1:3])

    def run(self, readings):
        """Returns the report's paragraphs."""
        return program.report(self.folder, self.count, self.range, readings=readings, **self.options).split("\n\n")

    def is_held_back(self, row):
        return plain_gaps.is_held_back(row[0], self.hold_every)

    def counts(self, sites, nights):
        pairs = [
            (hundredths(low), hundredths(predicted))
            for night in nights
            for low, predicted in zip(night.readings, self.model.predict({site: night.lows[site] for site in sites}))
            if low is not None
        ]
        line = hundredths(self.frost)
        error = sum(abs(predicted - low) for low, predicted in pairs) / len(pairs)
        return Counts(
            frosts=sum(low <= line for low, _ in pairs),
            missed=sum(low <= line < predicted for low, predicted in pairs),
            false_alarms=sum(predicted <= line < low for low, predicted in pairs),
            mean_error=error.quantize(Decimal("0.01"), ROUND_HALF_EVEN),
        )

    def fewest_hops(self, sites):
        """Returns the fewest hops to the house, for each site that has a path through `sites`."""
        hops, relays = {}, [house]
        for hop in range(1, len(sites) + 1):
            heard = [s for s in sites if s not in hops and any(math.dist(self.places[s], r) <= self.range for r in relays)]
            hops |= dict.fromkeys(heard, hop)
            relays = [self.places[site] for site in heard]
        return hops

    def reaches_house(self, sites):
        return len(self.fewest_hops(sites)) == len(sites)

    def has_kept(self, sites):
        return "keep" not in self.options or self.names.index(self.options["keep"]) in sites

    def max_missed(self):
        """A new layout may miss as many frosts on the fitting nights as a valid old one."""
        return self.counts(self.old, self.fitting).missed if self.reaches_house(self.old) else math.inf

    def cost(self, counts):
        return counts.missed * self.miss_cost + counts.false_alarms

    def has_too_many_layouts(self):
        return "too many layouts" in self.report[-1]

    def check(self):
        report = self.report
        assert report[0].endswith(f"range of {self.range} m.\nA frost is a plot's night at {self.frost} °C or below."), report
        assert self.old == sorted(self.model.coldest_sites(self.count)), report
        assert len(self.new) == len(set(self.new)) == self.count, report
        assert self.reaches_house(self.new) and self.has_kept(self.new), report

        self.check_layout(report[1], self.old)
        self.check_layout(report[2], self.new)
        self.check_scores(report[3], "Fitting nights", self.fitting)
        self.check_scores(report[4], "Held-back nights", self.held_back)

        is_old_valid = self.reaches_house(self.old)
        assert is_old_valid == all(not note.startswith("Some old sites") for note in report[5:]), report
        misses_more = self.counts(self.new, self.fitting).missed > self.counts(self.old, self.fitting).missed
        assert not (is_old_valid and misses_more), report
        assert misses_more == any(note.startswith("On the fitting nights") for note in report[6:7]), report

        # With the held-back nights' plots in reverse order, only the last table may change.
        altered = [[row[0], *reversed(row[1:])] if self.is_held_back(row) else row for row in self.rows]
        write_rows("altered.csv", [["date", *self.columns], *altered])
        other = self.run("altered.csv")
        assert other[:4] == report[:4], other
        return self

    def check_layout(self, table, sites):
        hops = self.fewest_hops(sites)
        sensors = [self.model.ranked_sensors(plot, sites)[0] for plot in self.model.plots]
        for site, (*plot, served, path) in zip(sites, cells(table, 2), strict=True):
            assert plot == self.plots[site] and int(served) == sensors.count(site), table
            if site not in hops:
                assert path == "none", table
                continue

            *names, end = path.split(" > ")
            route = [self.names.index(name) for name in names]
            assert route[0] == site and end == "house" and set(route) <= set(sites), table
            assert len(route) == hops[site], table
            stops = [self.places[relay] for relay in route] + [house]
            assert all(math.dist(a, b) <= self.range for a, b in zip(stops, stops[1:])), table

    def check_scores(self, table, title, nights):
        heading, *rows = cells(table, 0)
        assert heading[0] == f"{title}: {len(nights)}", table
        for row, name, sites in zip(rows, ["Old layout", "New layout"], [self.old, self.new], strict=True):
            *numbers, mean_error = self.counts(sites, nights)
            assert row == [name, *map(str, numbers), f"{mean_error} °C"], (table, numbers, mean_error)

    def check_gap_notes(self):
        """The report counts the plots that remain, and ends with just the notes that the gaps call for."""
        used = [night.date for night in self.nights]
        left_out = [row[0] for row in self.rows if row[0] not in used]
        frosts = {
            date: sum(float(cell) <= self.frost for name, cell in zip(self.columns, lows) if cell and name in self.names)
            for date, *lows in self.rows
        }
        lost = sum(frosts[date] for date in left_out)
        blanks = {name: sum(not row[at + 1] for row in self.rows) for at, name in enumerate(self.columns)}
        set_aside = [name for name in self.columns if name not in self.names]
        estimates = [sum(night.readings.count(None) for night in nights) for nights in (self.fitting, self.held_back)]
        unread = {self.names[site]: sum(night.readings[site] is None for night in self.nights) for site in self.new}
        flattered = [f"{name} ({count} of {len(used)} nights)" for name, count in unread.items() if count]
        notes = [
            (left_out, f"Left out for a missing reading: {', '.join(left_out)}."),
            (lost, f"Frosts on the nights left out: {lost} of {sum(frosts.values())}."),
            (True, f"Blank readings by plot: {', '.join(f'{name} ({count})' for name, count in blanks.items() if count)}."),
            (set_aside, f"Set aside for too few readings, and covered by neither layout: {', '.join(set_aside)}."),
            (any(estimates), "Blanks filled with estimates: {} on fitting nights, {} on held-back nights.".format(*estimates)),
            (flattered, f"New sites that spoke from estimates, which may flatter the scores: {', '.join(flattered)}."),
        ]
        expected = "".join(f"\n\n{note}" for is_due, note in notes if is_due) + "\n"
        assert "\n\n".join(self.report).endswith(expected), (self.report, expected)
        assert f" for {len(self.plots)} plots, " in self.report[0], self.report
        return self

    def check_exchanges(self):
        """No allowed exchange lowers the cost, with a miss weighed as the command line says."""
        chosen = self.counts(self.new, self.fitting)
        max_missed = self.max_missed()
        for site in self.new:
            for plot in set(self.model.plots) - set(self.new):
                other = [plot if each == site else each for each in self.new]
                if self.reaches_house(other) and self.has_kept(other):
                    counts = self.counts(other, self.fitting)
                    assert self.cost(counts) >= self.cost(chosen) or counts.missed > max_missed, (other, self.report)
        return self

    def check_cheapest(self):
        """No allowed layout costs less, or costs the same with a smaller mean error."""

        def rating(counts):
            return self.cost(counts), counts.mean_error

        max_missed = self.max_missed()
        layouts = filter(self.reaches_house, filter(self.has_kept, itertools.combinations(self.model.plots, self.count)))
        allowed = [counts for sites in layouts if (counts := self.counts(sites, self.fitting)).missed <= max_missed]
        assert rating(self.counts(self.new, self.fitting)) == min(map(rating, allowed)), self.report
