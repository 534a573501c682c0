"""Predicts each plot's nightly low from a few sensors, and puts those sensors in the coldest plots.

This stands in for the vineyard's old module, which wasn't supplied. Plots are numbered from 0, and
a night is a list with each plot's lowest temperature, in degrees Celsius.
"""

from statistics import fmean


class Line:
    """The least-squares line from a sensor's readings to a plot's."""

    def __init__(self, readings, lows):
        reading_mean, low_mean = fmean(readings), fmean(lows)
        if min(readings) == max(readings):
            # A sensor that never moved gives no slope, so assume that the plot follows it.
            self.slope = 1.0
        else:
            spread = sum((x - reading_mean) * (x - reading_mean) for x in readings)
            together = sum((x - reading_mean) * (y - low_mean) for x, y in zip(readings, lows))
            self.slope = together / spread
        self.intercept = low_mean - self.slope * reading_mean
        self.squared_error = sum((self.at(x) - y) ** 2 for x, y in zip(readings, lows))

    def at(self, reading):
        return self.intercept + self.slope * reading


class FrostModel:
    def __init__(self, nights):
        if not nights:
            raise ValueError("there are no nights to fit")
        columns = list(zip(*nights, strict=True))
        self.plots = range(len(columns))
        self.means = [fmean(column) for column in columns]
        self.lines = [[Line(readings, lows) for lows in columns] for readings in columns]

    def ranked_sensors(self, plot, sites):
        """Orders the sites by how well they predict the plot. The plot's own sensor comes first."""
        return sorted(sites, key=lambda site: (site != plot, self.lines[site][plot].squared_error, site))

    def predict_from(self, sensor, reading):
        """Returns each plot's temperature, as one sensor's reading predicts it."""
        return [line.at(reading) for line in self.lines[sensor]]

    def predict(self, readings):
        """Returns each plot's temperature from its best sensor, given a dict of readings by site."""
        sensors = [self.ranked_sensors(plot, readings)[0] for plot in self.plots]
        return [self.lines[sensor][plot].at(readings[sensor]) for plot, sensor in enumerate(sensors)]

    def coldest_sites(self, count):
        """Returns the plots with the lowest mean temperatures, coldest first."""
        return sorted(self.plots, key=lambda plot: self.means[plot])[:count]
