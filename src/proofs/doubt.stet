// Why the readings on one side of the middle can't be most of a night's.
part of doubt

proof fn counts_around(ordered: [Celsius], at: Int, bound: Int) {
  require 0 <= at < ordered.size
  require every i in 0..ordered.size, j in i..ordered.size { ordered[i].units <= ordered[j].units }
  claim if bound <= ordered[at].units { ordered.count(low => low.units < bound) <= at }
  claim if bound >= ordered[at].units {
    ordered.count(low => low.units > bound) < ordered.size - at
  }
}

proof fn median_follows_most(lows: [Celsius], from: Int, to: Int) {
  require lows.size <= 1 << 48

  spec half = lows.size / 2
  claim if lows.count(low => low.units < from) > half { median(lows) < 10 * from }
  claim if lows.count(low => low.units > to) > half { median(lows) > 10 * to }
  claim if lows.count(low => from <= low.units <= to) > half {
    10 * from <= median(lows) <= 10 * to
  }

  if lows.size > 0 {
    spec ordered = lows.sorted()
    prove lows.count(low => from <= low.units <= to)
      == ordered.count(low => from <= low.units <= to)
    prove ordered.count(low => from <= low.units <= to) <= ordered.count(low => low.units < to + 1)
    prove ordered.count(low => from <= low.units <= to)
      <= ordered.count(low => low.units > from - 1)
    counts_around(ordered, half, from)
    counts_around(ordered, half, to + 1)
    counts_around(ordered, (lows.size - 1) / 2, to)
    counts_around(ordered, (lows.size - 1) / 2, from - 1)
  }
}
