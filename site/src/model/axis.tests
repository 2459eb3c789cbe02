import ../samples { home_orbits }
import ./grid { home }

type Thousandths = Int where 1000 <= it <= 99_000

test "an outcome's bins have each value once" (a: Thousandths, b: Thousandths) {
  values = Span.between(a, b)
  bins = widening_bins(values)
  expect bins[0].low == values.low and bins[bins.size - 1].high == values.high
  for i in 1..bins.size { expect bins[i].low == bins[i - 1].high + 1 }
}

test "a brush on some bins is drawn on those same bins" {
  axis = Axis(each(Measure.all), home, home_orbits())
  for bins in [Span.between(0, 0), Span.between(7, 31), axis.all_bins()] {
    expect axis.bins_in(axis.values_in(bins)) == bins
  }

  expect axis.bins_in(Span.between(0, 5)) is none
}

test "a value is placed in its cell, or between two cells" {
  axis = Axis(:momentum, home, [])
  expect axis.ticks(6).map(tick => tick.label) == ["3.5", "4", "4.5"]
  expect axis.share(400_000) == 56.5 / 121.0 and axis.share(400_625) == 57.0 / 121.0
  expect axis.share(329_999) is none
  expect [-0.2, 0.5, 1.0].map(share => axis.bin_at(share)) == [0, 60, 120]
}
