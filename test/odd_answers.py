#!/usr/bin/env python3
"""Gives src/predictor.py an old module whose answers are wrong.

It has to raise an exception, which the program reports with exit code 3. A value that got past it
would crash the program.
"""
import math
import sys
from unittest.mock import patch

sys.dont_write_bytecode = True
from python_side import Model, Night, calls, model


def is_refused(method, answer):
    with patch.object(model.fitted, method, return_value=answer):
        try:
            calls[method].make()
        except Exception:
            return True
    return False


# A fit to a stuck thermometer often gives NaN, and -1 often stands for "no site".
assert is_refused("predict_from", [1.0, math.nan])
assert is_refused("coldest_sites", [0, -1])

# A site is the number of a plot, and a prediction is a number that the scores can add up.
not_numbers = [None, "1", [1], 1j, math.nan, math.inf, -math.inf]
huge = [sign * 10**power for sign in (1, -1) for power in (10, 17, 19, 300)]
not_sites = not_numbers + huge + [-1, 2, 0.5, 1.0]
not_predictions = not_numbers + huge + [float(number) for number in huge]
wrong_values = {"coldest_sites": not_sites, "ranked_sensors": not_sites, "predict_from": not_predictions}

passed_on = [
    (method, answer)
    for method, values in wrong_values.items()
    for answer in [None, 1, *([value, 1] for value in values), *([0, value] for value in values)]
    if not is_refused(method, answer)
]
assert not passed_on, (len(passed_on), passed_on)

# Right answers get through, even from the steepest line that the readings allow.
assert not any(is_refused(method, [1, 0]) for method in wrong_values)
steep = Model.fit([Night([-90, -90]), Night([-89.99, 60])])
assert steep.predict(0, [Night([60, 0])])[1] == [2_249_910]
