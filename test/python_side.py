"""Loads src/predictor.py without the program, so that a script can make the old module misbehave.

The .tests files can't do that, since their fakes give only Stet's values.
"""
import sys
from collections import namedtuple
from pathlib import Path
from types import SimpleNamespace

project = Path(__file__).resolve().parent.parent
sys.path[:0] = [str(project / "src"), str(project / "legacy")]

# This stands in for the module that a build writes.
Night = namedtuple("Night", "lows")
sys.modules["stet"] = SimpleNamespace(Night=Night)
from frost_model import FrostModel
from predictor import Model

nights = [Night([1, 2]), Night([3, 5])]
model = Model.fit(nights)

# The old module's methods, each with the name of the program's call that it answers, and such a call.
Call = namedtuple("Call", "name make")
calls = {
    "__init__": Call("fit", lambda: Model.fit(nights)),
    "coldest_sites": Call("coldest_sites", lambda: model.coldest_sites(2)),
    "ranked_sensors": Call("rankings", model.rankings),
    "predict_from": Call("predict", lambda: model.predict(0, nights)),
}
assert {call.name for call in calls.values()} == {name for name in vars(Model) if not name.startswith("_")}
