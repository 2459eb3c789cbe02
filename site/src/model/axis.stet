// The bins along a chart's axis. Brushes snap to them.
import ../physics/orbit { Orbit }
import ./grid { Grid, Ruler }
import ./measure { Measure }
import ./span { Span }
import ./ticks { Tick, round_values }

pub type Axis { pub readonly measure: Measure, pub readonly bins: List<Span> } where bins.size > 0
  claim are_in_order(@bins)

// The bins rise, and don't overlap.
spec fn are_in_order(bins: [Span]) -> Bool {
  every later in 0..bins.size {
    every earlier in 0..later { bins[earlier].high < bins[later].low }
  }
}

spec fn is_binned(value: Int, bins: [Span]) -> Bool {
  any bin in bins { bin.low <= value <= bin.high }
}

const most_outcome_bins = 60

// A starting condition has a bin for each row or column of the grid. An outcome's bins reach from
// its least value among the orbits to its greatest.
pub fn Axis.new(measure: Measure, grid: Grid, orbits: [Orbit]) -> Axis {
  claim result.measure == measure
  claim every orbit in orbits {
    if grid.has(orbit) and measure.read(orbit) is some(value) { is_binned(value, result.bins) }
  }

  bins = match measure {
    :energy => cell_bins(grid.energies)
    :momentum => cell_bins(grid.momenta)
    :closest => widening_bins(extent(measure, orbits) else Span.between(3000, 12_000))
    :rotation => widening_bins(extent(measure, orbits) else Span.between(1000, 3000))
  }

  Axis { measure, bins }
}

pub fn extent(measure: Measure, orbits: [Orbit]) -> Span? {
  claim every orbit in orbits {
    if measure.read(orbit) is some(value) { result is some(span) and span.has(value) }
  }

  Span.around(orbits.filter_map(orbit => measure.read(orbit)))
}

fn cell_bins(ruler: Ruler) -> List<Span> {
  claim are_in_order(result)
  claim every value: Int {
    if ruler.has(value) { is_binned(value, result) }
  }

  List.filled_by(ruler.count, i => Span.between(ruler.at(i), ruler.at(i)))
}

// The scale is logarithmic, since both outcomes crowd at their low ends.
fn widening_bins(values: Span) -> List<Span> {
  claim are_in_order(result)
  claim every value in values.low..=values.high { is_binned(value, result) }

  ratio = F64(values.high + 1) / F64(values.low)
  var bins = List<Span>(), low = values.low
  for i in 1..most_outcome_bins {
    invariant every bin in bins { bin.high < low }
    invariant every value in values.low..low { is_binned(value, bins) }

    edge = F64(values.low) * ratio.pow(F64(i) / F64(most_outcome_bins))
    next = edge.round().to_int_clamped(values.low, values.high + 1)
    if next > low { bins.push(Span { low, high: next - 1 }) }
    low = max(low, next)
  }

  // The last bin ends at the greatest value, however the powers were rounded.
  if low <= values.high { bins.push(Span { low, high: values.high }) }
  bins
}

pub fn Axis.all_bins(self) -> Span { Span { low: 0, high: @bins.size - 1 } }

// The edges on either side of the bins that share a value with `values`. Bin i is between edges i
// and i + 1.
pub fn Axis.edges_around(self, values: Span) -> Span {
  Span {
    low: @bins.partition_point(bin => bin.high < values.low),
    high: @bins.partition_point(bin => bin.low <= values.high),
  }
}

// The first and last of those bins.
pub fn Axis.bins_in(self, values: Span) -> Span? {
  edges = @edges_around(values)
  if edges.low < edges.high { Span { low: edges.low, high: edges.high - 1 } } else { none }
}

pub fn Axis.bin_of(self, value: Int) -> Int? {
  claim if result is some(index) { 0 <= index < @bins.size }
  claim every index, bin in @bins { (result == index) == (bin.low <= value <= bin.high) }

  index = @bins.partition_point(bin => bin.high < value)
  if (try @bins.get(index)).has(value) { index } else { none }
}

pub fn Axis.values_in(self, bins: Span) -> Span {
  Span.between(@bins[bins.low].low, @bins[bins.high].high)
}

// The bin at a share of the way along the axis. Past either end, it's the one at that end.
pub fn Axis.bin_at(self, share: F64) -> Int {
  (share * F64(@bins.size)).floor().to_int_clamped(0, @bins.size - 1)
}

// How far along the axis a value is, from 0 to 1, if it's on the axis at all.
pub fn Axis.share(self, value: Int) -> F64? {
  if not @values_in(@all_bins()).has(value) { return none }
  index = @bins.partition_point(bin => bin.high < value)
  bin = @bins[index]
  cells = if bin.has(value) {
    F64(index) + (F64(value - bin.low) + 0.5) / F64(bin.size())
  } else {
    F64(index) + 0.5 - F64(bin.low - value) / F64(bin.low - @bins[index - 1].high)
  }

  cells / F64(@bins.size)
}

pub fn Axis.ticks(self, most: Int) -> List<Tick> {
  values = @values_in(@all_bins())
  round_values(values.low, values.high, most)
    .filter_map(value => Tick { at: try @share(value), label: @measure.number(value) })
}
