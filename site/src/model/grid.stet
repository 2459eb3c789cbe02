// The starting conditions that the atlas samples: a row for each energy, and a column for each
// angular momentum.
import ../physics/flower { Tolerance }
import ../physics/orbit { Orbit }
import ../physics/particle { Launch, Particle, least_energy, most_energy, most_momentum }
import ./span { Span }

pub const rows = 101
pub const columns = 121

const all_energies = Span { low: least_energy, high: most_energy }
const all_momenta = Span { low: 0, high: most_momentum }

// Evenly spaced values.
pub data Ruler { first: Int, step: Int, count: Int } where step >= 1 and count >= 2

pub fn Ruler.at(self, index: Int) -> Int { @first + index * @step }

pub fn Ruler.index_of(self, value: Int) -> Int { (value - @first).floor_div(@step) }

pub fn Ruler.span(self) -> Span { Span { low: @first, high: @at(@count - 1) } }

// Where a value lies, counted in cells from the outer edge of the first one.
pub fn Ruler.position(self, value: F64) -> F64 { (value - F64(@first)) / F64(@step) + 0.5 }

// The finest ruler that covers as much of `wanted` as is within the limits.
fn fit(wanted: Span, count: Int, limits: Span) -> Ruler {
  (low, high) =
    (wanted.low.clamp(limits.low, limits.high), wanted.high.clamp(limits.low, limits.high))
  step = max((high - low).ceil_div(count - 1), 1)
  length = step * (count - 1)
  first = (low - (length - (high - low)) / 2).clamp(limits.low, limits.high - length)
  Ruler { first, step, count }
}

pub type Grid { pub readonly energies: Ruler, pub readonly momenta: Ruler }

// Here the three classes share the map, and the point where they meet is one of the particles.
pub const home =
  Grid.covering(Span { low: 94_400, high: 102_400 }, Span { low: 330_000, high: 480_000 })

pub fn Grid.covering(energies: Span, momenta: Span) -> Grid {
  Grid { energies: fit(energies, rows, all_energies), momenta: fit(momenta, columns, all_momenta) }
}

// Twice as wide and twice as tall, as far as the limits allow.
pub fn Grid.zoomed_out(self) -> Grid {
  (energies, momenta) = (@energies.span(), @momenta.span())
  Grid.covering(energies.widened(energies.size() / 2), momenta.widened(momenta.size() / 2))
}

// An orbit for each cell in which a particle can start, a row at a time from the lowest energy.
pub fn survey(grid: Grid, launch: Launch, tolerance: Tolerance) -> List<Orbit> {
  var orbits = List<Orbit>()
  for row in 0..grid.energies.count {
    for column in 0..grid.momenta.count {
      found = Particle.launched(grid.energies.at(row), grid.momenta.at(column), launch)
      if found is some(particle) { orbits.push(Orbit(particle, tolerance)) }
    }
  }

  orbits
}
