// What's drawn on the map. A cell is one unit square, and y runs down from the highest energy.
import ../model/grid { Grid, columns, rows }
import ../physics/energy { escape_energy, in_real_steps, in_steps, real_in_steps }
import ../physics/family { Member, last_member, member_with }
import ../physics/fate { Fate }
import ../physics/flower { Shape }
import ../physics/orbit { Orbit }
import ../physics/particle { Conditions, Particle, real, steps_per_m }
import ../physics/potential { level, peak_radius }
import ./svg { Spot }

// Both are in steps of 0.00001.
fn spot(grid: Grid, energy: F64, momentum: F64) -> Spot {
  Spot { x: grid.momenta.position(momentum), y: F64(rows) - grid.energies.position(energy) }
}

pub fn spot_at(grid: Grid, conditions: Conditions) -> Spot {
  spot(grid, in_real_steps(conditions.energy), F64(conditions.momentum))
}

pub fn spot_of(grid: Grid, particle: Particle) -> Spot { spot_at(grid, particle.conditions()) }

const shades = 10

// The cells of one class and one shade. The shade rises toward the barrier's peak.
pub data Patch { fate: Fate, shade: Int, outline: Text }

data Run { fate: Fate, shade: Int, x: Int, y: Int, length: Int = 1 }

fn shade(orbit: Orbit, farthest: Int) -> Int {
  distance = F64(orbit.from_peak) / F64(farthest + 1)
  shades - 1 - (distance.sqrt() * F64(shades)).to_int_clamped(0, shades - 1)
}

// Neighbors in a row are joined, which makes the outlines about a tenth as long.
fn runs(grid: Grid, orbits: [Orbit], farthest: Int) -> List<Run> {
  var found = List<Run>()
  for orbit in orbits {
    cell = Run {
      fate: orbit.fate,
      shade: shade(orbit, farthest),
      x: grid.momenta.index_of(orbit.particle.momentum),
      y: rows - 1 - grid.energies.index_of(in_steps(orbit.particle.energy)),
    }

    if found.last() is some(last) and cell == Run { ..last, x: last.x + last.length, length: 1 } {
      found[found.size - 1].length += 1
    } else {
      found.push(cell)
    }
  }

  found
}

// `farthest` is the distance from the peak that gets the darkest shade.
pub fn patches(grid: Grid, orbits: [Orbit], farthest: Int) -> List<Patch> {
  var outlines = Map<(Fate, Int), Text>()
  for run in runs(grid, orbits, farthest) {
    edit outline = outlines.get_or_insert((run.fate, run.shade), "")
    outline.add("M{run.x} {run.y}h{run.length}v1h-{run.length}z")
  }

  outlines.map((look, outline) => Patch { fate: look.0, shade: look.1, outline })
}

pub fn cell_dots(grid: Grid, orbits: [Orbit]) -> Text {
  svg.dots(orbits.map(orbit => spot_of(grid, orbit.particle)))
}

// The energy of the barrier's peak, across the map.
pub fn peak_line(grid: Grid) -> Text {
  var spots = List<Spot>()
  for column in -1..=columns {
    momentum = grid.momenta.at(column)
    radius = peak_radius(real(momentum)) else continue
    spots.push(spot(grid, real_in_steps(level(real(momentum), radius)), F64(momentum)))
  }

  svg.line(spots)
}

pub fn escape_line(grid: Grid) -> Text {
  y = spot(grid, in_real_steps(escape_energy), 0.0).y
  svg.line([Spot { x: 0.0, y }, Spot { x: F64(columns), y }])
}

const family_pieces = 100

// The part of a shape's family that's on the map. It only ever goes up and to the right.
pub fn family_spots(grid: Grid, shape: Shape) -> List<Spot> {
  first = last_member(shape, member => {
    at = member_spot(grid, member)
    at.x < 0.0 or at.y > F64(rows)
  })

  last = last_member(shape, member => {
    at = member_spot(grid, member)
    at.x <= F64(columns) and at.y >= 0.0
  })

  if first.momentum >= last.momentum { return [] }
  List.filled_by(family_pieces + 1, i => {
    momentum = first.momentum + (last.momentum - first.momentum) * F64(i) / F64(family_pieces)
    member_spot(grid, member_with(shape, momentum))
  })
}

fn member_spot(grid: Grid, member: Member) -> Spot {
  spot(grid, real_in_steps(member.energy), member.momentum * F64(steps_per_m))
}
