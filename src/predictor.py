"""The Python side of predictor.stet. It converts values, and leaves the rest to the old module.

A value that doesn't fit its type in Stet would crash the program, so the conversions raise an
exception for it, which the program reports.
"""
from __future__ import annotations

import functools
import operator
from decimal import Decimal

from frost_model import FrostModel
from stet import Night

# The steepest line through valid readings reaches about two million degrees. Up to this limit, the
# errors of 90 million predictions can be added up.
MAX_PREDICTION = 1e9


def to_degrees(predicted) -> Decimal:
    if not -MAX_PREDICTION <= predicted <= MAX_PREDICTION:  # This catches NaN too.
        raise ValueError(f"it predicted {predicted}, which isn't a temperature")

    # Rounding to the readings' own precision keeps a float's noise from deciding a tie with the
    # frost line.
    return Decimal(f"{predicted:.2f}")


def reporting_exits(call):
    """Turns sys.exit, and whatever else would crash the program, into an exception that it reports."""

    @functools.wraps(call)
    def reporting(*args):
        try:
            return call(*args)
        except Exception:
            raise
        except BaseException as stop:
            reason = f": {stop}" if str(stop) else ""
            raise RuntimeError(f"it gave up with {type(stop).__name__}{reason}") from stop

    return reporting


class Model:
    def __init__(self, fitted: FrostModel):
        self.fitted = fitted

    @staticmethod
    @reporting_exits
    def fit(nights: list[Night]) -> Model:
        return Model(FrostModel([[float(low) for low in night.lows] for night in nights]))

    @reporting_exits
    def coldest_sites(self, count: int) -> list[int]:
        return self._to_sites(self.fitted.coldest_sites(count))

    @reporting_exits
    def rankings(self) -> list[list[int]]:
        plots = self.fitted.plots
        return [self._to_sites(self.fitted.ranked_sensors(plot, plots)) for plot in plots]

    @reporting_exits
    def predict(self, sensor: int, nights: list[Night]) -> list[list[Decimal]]:
        by_night = [self.fitted.predict_from(sensor, float(night.lows[sensor])) for night in nights]
        return [[to_degrees(lows[plot]) for lows in by_night] for plot in self.fitted.plots]

    def _to_sites(self, answer) -> list[int]:
        sites = [operator.index(site) for site in answer]
        for site in sites:
            if site not in self.fitted.plots:
                raise ValueError(f"it named site {site}, which isn't one of the plots")
        return sites
