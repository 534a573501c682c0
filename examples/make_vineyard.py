"""Writes a made-up plots.csv and readings.csv to the current folder.

Usage: python3 make_vineyard.py [COLUMNS ROWS NIGHTS SEED]

The plots are 60 m apart. Cold air settles in a deep hollow near the house on calm nights, and in a
shallow one at the far end on damp nights. The ridge along the north side freezes in a cold wind.
"""
import datetime
import math
import random
import sys

columns, rows, nights, seed = map(int, sys.argv[1:] or [10, 5, 76, 1])
rng = random.Random(seed)
plots = [
    (f"{chr(ord('A') + row)}{column + 1}", 60 * column - 180, 60 * row + 40)
    for row in range(rows)
    for column in range(columns)
]


def closeness(east, north, centre_east, centre_north, radius):
    return math.exp(-((math.hypot(east - centre_east, north - centre_north) / radius) ** 2))


def low(east, north, air, calm, damp, wind):
    hollow = (0.8 + 3.5 * calm) * closeness(east, north, -110, 90, 110)
    dip = 4 * damp * closeness(east, north, 60 * columns - 280, 80, 100)
    ridge = 3 * wind * (north / (60 * rows)) ** 2
    return air - hollow - dip - ridge + rng.gauss(0, 0.2)


with open("plots.csv", "w") as file:
    print("plot,east,north", file=file)
    for plot in plots:
        print(*plot, sep=",", file=file)

with open("readings.csv", "w") as file:
    print("date", *(name for name, _, _ in plots), sep=",", file=file)
    for night in range(nights):
        air = rng.gauss(1.5 + 4 * night / nights, 2)
        weather = rng.random(), rng.random() ** 2, rng.random() ** 2
        lows = (f"{low(east, north, air, *weather):.1f}" for _, east, north in plots)
        print(datetime.date(2026, 3, 1) + datetime.timedelta(night), *lows, sep=",", file=file)
