"""Makes vineyards in the current folder, and runs the built program, whose path is in PROGRAM."""
import csv
import os
import subprocess
import sys
from pathlib import Path

project = Path(__file__).resolve().parent.parent
examples = project / "examples"
here = Path(".")


def run(folder, count, radio_range, readings=None, stdout=subprocess.PIPE, **options):
    """Runs it on the folder's files, or on other `readings`. `miss_cost=2` stands for `--miss-cost 2`."""
    command = [os.environ["PROGRAM"], folder / "plots.csv", readings or folder / "readings.csv"]
    for name, value in {"sensors": count, "range": radio_range, **options}.items():
        flag = "--" + name.replace("_", "-")
        command += [flag] if value is True else [flag, str(value)]
    return subprocess.run(command, stdout=stdout, stderr=subprocess.PIPE, encoding="utf-8")


def report(folder, count, radio_range, **options):
    """Returns what a run prints, which has to succeed."""
    result = run(folder, count, radio_range, **options)
    assert result.returncode == 0, result
    return result.stdout


def make_vineyard(*, columns, rows, nights, seed=2):
    subprocess.run([sys.executable, examples / "make_vineyard.py", *map(str, [columns, rows, nights, seed])], check=True)


def make_small_vineyard():
    """It has few enough plots for Python to try every layout."""
    make_vineyard(columns=7, rows=2, nights=24, seed=3)


def read_rows(path):
    """Returns the rows below the heading."""
    with open(path, newline="") as file:
        return list(csv.reader(file))[1:]


def write_rows(path, rows):
    with open(path, "w", newline="") as file:
        csv.writer(file).writerows(rows)


def write_plots(plots):
    write_rows("plots.csv", [["plot", "east", "north"], *plots])


def move_plots(places):
    write_plots([name, *place] for (name, _, _), place in zip(read_rows("plots.csv"), places, strict=True))


def write_readings(rows):
    """The rows have a date, and then a cell for each plot in plots.csv."""
    write_rows("readings.csv", [["date", *(name for name, _, _ in read_rows("plots.csv"))], *rows])
