// The things that the rest of the program talks about: plots, and the nights that were recorded.
import time

// A plot's position in the list of plots. Any plot can be a sensor's site.
pub type Site = Size

pub type Degrees = Decimal(2)

// No air is this hot or cold, so the range catches a logger's codes for "no reading", such as -999.
pub type Celsius = Degrees where -100 <= it <= 100

// `lows` has the night's lowest temperature in each plot.
pub data Night { date: time.Date, lows: List<Celsius> }
