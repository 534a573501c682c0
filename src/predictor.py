"""The Python side of predictor.stet. It converts values, and leaves the rest to the old module."""
from __future__ import annotations

from decimal import Decimal

from frost_model import FrostModel
from stet import Night


class Model:
    def __init__(self, fitted: FrostModel):
        self.fitted = fitted

    @staticmethod
    def fit(nights: list[Night]) -> Model:
        return Model(FrostModel([[float(low) for low in night.lows] for night in nights]))

    def coldest_sites(self, count: int) -> list[int]:
        return self.fitted.coldest_sites(count)

    def rankings(self) -> list[list[int]]:
        plots = self.fitted.plots
        return [self.fitted.ranked_sensors(plot, plots) for plot in plots]

    def predict(self, sensor: int, nights: list[Night]) -> list[list[Decimal]]:
        by_night = [self.fitted.predict_from(sensor, float(night.lows[sensor])) for night in nights]

        # Rounding to the readings' own precision keeps a float's noise from deciding a tie with the
        # frost line.
        return [[Decimal(f"{lows[plot]:.2f}") for lows in by_night] for plot in self.fitted.plots]
