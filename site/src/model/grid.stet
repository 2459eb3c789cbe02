// The starting conditions that the atlas samples: a row for each energy, and a column for each
// angular momentum.
import ../physics/energy {
  Energy, FineEnergy, energy_step, from_steps, in_steps, least_energy, most_energy,
}
import ../physics/flower { Tolerance }
import ../physics/orbit { Orbit }
import ../physics/particle { Conditions, Launch, Particle, can_be_at, most_momentum }
import ./span { Span }

pub const rows = 101
pub const columns = 121

const all_energies = Span { low: in_steps(least_energy), high: in_steps(most_energy) }
const all_momenta = Span { low: 0, high: most_momentum }

// Evenly spaced values.
pub data Ruler { first: Int, step: Int, count: Int } where step >= 1 and count >= 2

pub fn Ruler.at(self, index: Int) -> Int {
  claim if 0 <= index < @count { @has(result) }

  @first + index * @step
}

// The cell that a value is drawn in, which reaches half a step each way from its own value.
pub fn Ruler.index_of(self, value: Int) -> Int {
  claim -@step <= 2 * (value - (@first + result * @step)) < @step

  (value - @first + @step / 2).floor_div(@step)
}

pub fn Ruler.span(self) -> Span { Span { low: @first, high: @at(@count - 1) } }

// Where a value lies, counted in cells from the outer edge of the first one.
pub fn Ruler.position(self, value: F64) -> F64 { (value - F64(@first)) / F64(@step) + 0.5 }

spec fn Ruler.is_within(self, limits: Span) -> Bool {
  limits.low <= @first and @first + (@count - 1) * @step <= limits.high
}

// The finest ruler that covers as much of `wanted` as is within the limits.
fn fit(wanted: Span, count: Int, limits: Span) -> Ruler {
  proved require (count, limits) == (rows, all_energies)
    or (count, limits) == (columns, all_momenta)
  claim result.count == count and result.is_within(limits)
  claim every value in wanted.low..=wanted.high {
    if limits.has(value) { result.span().has(value) }
  }

  (low, high) =
    (wanted.low.clamp(limits.low, limits.high), wanted.high.clamp(limits.low, limits.high))
  step = max((high - low).ceil_div(count - 1), 1)
  length = step * (count - 1)
  first = (low - (length - (high - low)) / 2).clamp(limits.low, limits.high - length)
  Ruler { first, step, count }
}

// Both rulers are in steps of 0.00001.
pub type Grid { pub readonly energies: Ruler, pub readonly momenta: Ruler }
  claim @energies.count == rows and @energies.is_within(all_energies)
  claim @momenta.count == columns and @momenta.is_within(all_momenta)

// Here the three classes share the map, and the point where they meet is one of the particles.
pub const home =
  Grid.covering(Span { low: 94_400, high: 102_400 }, Span { low: 330_000, high: 480_000 })

pub fn Grid.covering(energies: Span, momenta: Span) -> Grid {
  Grid { energies: fit(energies, rows, all_energies), momenta: fit(momenta, columns, all_momenta) }
}

pub fn Grid.conditions_at(self, row: Int, column: Int) -> Conditions {
  Conditions { energy: from_steps(@energies.at(row)), momentum: @momenta.at(column) }
}

// The row that an energy is drawn in, which may be off the grid. Rounding the energy to a step
// first could put it in the next row.
pub fn Grid.row_of(self, energy: Energy) -> Int {
  (first, step) = (from_steps(@energies.first), from_steps(@energies.step))
  Ruler { first: first.units, step: step.units, count: rows }.index_of(energy.units)
}

// Twice as wide and twice as tall, as far as the limits allow.
pub fn Grid.zoomed_out(self) -> Grid {
  (energies, momenta) = (@energies.span(), @momenta.span())
  Grid.covering(energies.widened(energies.size() / 2), momenta.widened(momenta.size() / 2))
}

// A cell's energy and angular momentum.
spec fn Grid.cell(self, row: Int, column: Int) -> (FineEnergy, Int) {
  (energy_step * (@energies.first + row * @energies.step), @momenta.first + column * @momenta.step)
}

spec fn cell_of(orbit: Orbit) -> (FineEnergy, Int) {
  (orbit.particle.energy, orbit.particle.momentum)
}

spec fn is_in_order(orbits: [Orbit]) -> Bool {
  every later in 0..orbits.size {
    every earlier in 0..later { cell_of(orbits[earlier]) < cell_of(orbits[later]) }
  }
}

pub spec fn Ruler.has(self, value: Int) -> Bool {
  opaque

  any index in 0..@count { value == @first + index * @step }
}

pub spec fn Grid.has(self, orbit: Orbit) -> Bool {
  orbit.particle.energy % energy_step == 0
    and @energies.has(orbit.particle.energy.units / energy_step.units)
    and @momenta.has(orbit.particle.momentum)
}

spec fn is_surveyed(cell: (FineEnergy, Int), launch: Launch, orbits: [Orbit]) -> Bool {
  if can_be_at(cell.0, cell.1, launch.radius, 1) {
    any orbit in orbits { cell_of(orbit) == cell }
  }
}

// An orbit for each cell in which a particle can start, a row at a time from the lowest energy.
pub fn survey(grid: Grid, launch: Launch, tolerance: Tolerance) -> List<Orbit> {
  // No cell is missed, none comes twice, and there's nothing else.
  claim every row in 0..rows {
    every column in 0..columns { is_surveyed(grid.cell(row, column), launch, result) }
  }

  claim is_in_order(result)
  claim every orbit in result { grid.has(orbit) and orbit.particle.launch == launch }
  claim every orbit in result { orbit.is_judged_at(tolerance) }

  var orbits = List<Orbit>()
  for row in 0..grid.energies.count {
    invariant every orbit in orbits { grid.has(orbit) and orbit.particle.launch == launch }

    for column in 0..grid.momenta.count {
      invariant every done in 0..column { is_surveyed(grid.cell(row, done), launch, orbits) }
      invariant every orbit in orbits { cell_of(orbit) < grid.cell(row, column) }
      invariant every orbit in orbits { orbit.is_judged_at(tolerance) }

      cell = grid.conditions_at(row, column)
      found = Particle.launched(cell.energy, cell.momentum, launch)
      if found is some(particle) { orbits.push(Orbit(particle, tolerance)) }
    }
  }

  orbits
}
