"""What --fill-gaps does to the files, worked out slowly from README.md's rules, and springs to try it on."""
import random
from collections import namedtuple
from fractions import Fraction
from statistics import mean

# `readings` has None for a blank, where `lows` has its estimate.
Night = namedtuple("Night", "date readings lows")


def is_held_back(date, hold_every):
    return int(date[-2:]) % hold_every == 0


def fill(plots, rows, hold_every):
    """Takes both files' rows, and returns the plots that remain and the nights that are used."""
    places = {name: (Fraction(east), Fraction(north)) for name, east, north in plots}
    read = {date: {name: Fraction(cell) for name, cell in zip(places, cells) if cell} for date, *cells in rows}
    usable = {date: night for date, night in read.items() if len(night) > len(plots) / 2}
    fitting = [night for date, night in usable.items() if not is_held_back(date, hold_every)]
    remaining = [name for name in places if sum(name in night for night in fitting) > len(fitting) / 2]

    def estimate(name, night):
        others = [other for other in remaining if other in night]
        nearest = min(others, key=lambda other: sum((a - b) ** 2 for a, b in zip(places[name], places[other])))
        difference = mean(both[name] - both[nearest] for both in fitting if name in both and nearest in both)
        return min(max(round(night[nearest] + difference, 2), -90), 60)

    nights = [
        Night(
            date,
            [float(night[name]) if name in night else None for name in remaining],
            [float(night[name] if name in night else estimate(name, night)) for name in remaining],
        )
        for date, night in usable.items()
        if any(name in night for name in remaining)
    ]
    return [plot for plot in plots if plot[0] in remaining], nights


def with_gaps(rows, share, dead_count=0, seed=1):
    """Blanks about `share` of the readings, and has some thermometers die during the spring."""
    rng = random.Random(seed)
    deaths = {plot: rng.randrange(len(rows)) for plot in rng.sample(range(len(rows[0]) - 1), dead_count)}
    return [
        [date, *("" if rng.random() < share or at >= deaths.get(plot, len(rows)) else cell for plot, cell in enumerate(cells))]
        for at, (date, *cells) in enumerate(rows)
    ]
