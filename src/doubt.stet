// Which readings are so far from the rest of their night that the thermometer should be checked.
import ./recount { is_read, real_lows }
import ./vineyard { Celsius, Night, NightDate, Site }

part proofs/doubt

const max_gap: Celsius = 10

// In thousandths of a degree, so that halfway between two readings is exact.
pub spec fn median(lows: [Celsius]) -> Int {
  ordered = lows.sorted()
  upper = 10 * (ordered.get(lows.size / 2)?.units else 0)
  lower = 10 * (ordered.get(lows.size / 2 - 1)?.units else 0)
  if lows.size % 2 == 1 { upper } else { (lower + upper) / 2 }
}

// The plot has a real reading, which is more than 10 °C from the median of that night's real ones.
pub spec fn is_doubtful(night: Night, plot: Int) -> Bool {
  is_read(night, plot)
    and night.lows.get(plot) is some(low)
    and (10 * low.units - median(real_lows(night))).abs() > 10_000
}

pub spec fn doubtful_dates(nights: [Night], plot: Int) -> [NightDate] {
  nights.filter(night => is_doubtful(night, plot)).map(night => night.date)
}

// Returns the dates of the plot's doubtful readings, in the order of the nights.
pub fn dates_to_check(nights: [Night], plot: Site) -> List<NightDate> {
  claim result == doubtful_dates(nights, plot)

  nights.filter(night => stands_out(night, plot)).map(night => night.date)
}

fn stands_out(night: Night, plot: Site) -> Bool {
  claim result == is_doubtful(night, plot)

  // A reading that's over 10 °C above most of its night's, or below them, is never let through. One
  // that's within 10 °C of most of them is never questioned, and nor is an estimate.
  spec low = night.lows.get(plot)?.units else 0
  spec real = real_lows(night)
  spec half = real.size / 2
  claim if real.count(other => other.units < low - 1000) > half { result == is_read(night, plot) }
  claim if real.count(other => other.units > low + 1000) > half { result == is_read(night, plot) }
  claim if real.count(other => low - 1000 <= other.units <= low + 1000) > half { not result }
  claim if night.estimated.has(plot) { not result }

  reading = night.reading(plot) else return false
  readings = night.readings()
  proof median_follows_most(readings, low - 1000, low + 1000)
  ordered = readings.sorted()
  twice_median = ordered[(ordered.size - 1) / 2].units + ordered[ordered.size / 2].units
  (2 * reading.units - twice_median).abs() > 2 * max_gap.units
}
