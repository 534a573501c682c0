#!/usr/bin/env python3
"""Gives src/predictor.py an old module that gives up in the middle of a call.

The program reports an Exception with its message and exit code 3, and crashes on anything else that
Python can raise. The .tests files can't try this, since their fakes give only Stet's values.
"""
import sys
from collections import namedtuple
from pathlib import Path
from types import SimpleNamespace
from unittest.mock import patch

project = Path(__file__).resolve().parent.parent
sys.dont_write_bytecode = True
sys.path[:0] = [str(project / "src"), str(project / "legacy")]
Night = namedtuple("Night", "lows")
sys.modules["stet"] = SimpleNamespace(Night=Night)
from frost_model import FrostModel
from predictor import Model

nights = [Night([1, 2]), Night([3, 5])]


def reported(method, call, stop):
    """Returns the message that the program gets if the old module's method raises `stop`, or else None."""
    with patch.object(FrostModel, method, side_effect=stop):
        try:
            call()
        except Exception as error:
            return str(error)
        except BaseException:
            pass
    return None


message = reported("__init__", lambda: Model.fit(nights), SystemExit("too few nights"))
assert message and "too few nights" in message, message

# Each call that the program can make, and the old module's method that answers it.
model = Model.fit(nights)
calls = {
    "fit": ("__init__", lambda: Model.fit(nights)),
    "coldest_sites": ("coldest_sites", lambda: model.coldest_sites(2)),
    "rankings": ("ranked_sensors", model.rankings),
    "predict": ("predict_from", lambda: model.predict(0, nights)),
}
assert set(calls) == {name for name in vars(Model) if not name.startswith("_")}


class GaveUp(BaseException):
    pass


# However it stops, that's reported, along with its message if it gave one.
silent = [SystemExit(), *map(SystemExit, [None, 0, 1, ""]), KeyboardInterrupt(), GeneratorExit()]
worded = [kind("too few nights") for kind in (SystemExit, GaveUp, ValueError)]
lost = [
    (name, stop)
    for name, (method, call) in calls.items()
    for stop in silent + worded
    if (message := reported(method, call, stop)) is None or (stop in worded and "too few nights" not in message)
]
assert not lost, (len(lost), lost)
