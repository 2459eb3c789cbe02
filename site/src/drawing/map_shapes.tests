import ../model/grid { home }
import ../model/periodic { families }
import ../model/span { Span }
import ../physics/energy { FineEnergy }
import ../physics/rotation { rotation_at }
import ../samples { home_orbits }

// The left edge, the top and the length of each rectangle in an outline.
fn rectangles(outline: Str) -> List<(Int, Int, Int)> {
  outline.split('M').list().filter_map(part => {
    numbers = part.replace("h", " ").replace("v", " ").split(' ').list().filter_map(n => n.to_int())
    if numbers is [x, y, length, ..] { (x, y, length) } else { none }
  })
}

test "each orbit's cell is painted once, in its class" {
  orbits = home_orbits()
  (top, row_height): (FineEnergy, FineEnergy) = (1.024, 0.0008)
  var painted = Map<(FineEnergy, Int), Fate>()
  for patch in patches(home, orbits, 10_000) {
    expect 0 <= patch.shade < shades
    for (left, y, length) in rectangles(patch.outline) {
      for x in left..left + length {
        cell = (top - row_height * y, 330_000 + 1250 * x)
        expect not painted.has(cell)
        painted[cell] = patch.fate
      }
    }
  }

  expect painted == Map.of(orbits, orbit => {
    cell: (FineEnergy, Int) = (orbit.particle.energy, orbit.particle.momentum)
    (cell, orbit.fate)
  })
}

test "the two thresholds cross at E = 1 and L = 4" {
  expect escape_line(home) == "M0 30.5L121 30.5"
  expect peak_line(home).contains("L56.5 30.5L")
}

// The energy and the angular momentum that a spot stands for, in steps.
fn values_at(grid: Grid, at: Spot) -> (F64, F64) {
  (
    F64(grid.energies.first) + (F64(rows) - at.y - 0.5) * F64(grid.energies.step),
    F64(grid.momenta.first) + (at.x - 0.5) * F64(grid.momenta.step),
  )
}

test "a family runs from its circular orbit up to E = 1" {
  points = family_spots(home, Shape { petals: 3, turns: 5 }).map(at => values_at(home, at))
  (first, last) = (points[0], points[points.size - 1])
  expect first.0.is_near(95_397.3, 0.1) and first.1.is_near(371_305.3, 0.1)
  expect last.0.is_near(100_000.0, 0.1) and last.1.is_near(408_282.4, 0.1)
}

type Which = Int where 0 <= it < 36
type Share = Int where 1 <= it <= 999
type Power = Int where 0 <= it <= 18

test "a map that's zoomed onto a family has it from edge to edge, and no further" (
  which: Which,
  share: Share,
  sizes: (Power, Power),
) {
  family = families[which]
  momentum = family.momenta.low + family.momenta.size() * share / 1000
  energy =
    (member_with(family.shape, real(momentum)).energy * 1e5).round().to_int_clamped(0, 100_000)
  grid = Grid.covering(
    Span.between(energy, energy).widened(1 << sizes.0),
    Span.between(momentum, momentum).widened(1 << sizes.1),
  )
  spots = family_spots(grid, family.shape)
  expect spots.size > 1
  for i, at in spots {
    expect -1e-6 <= at.x <= F64(columns) + 1e-6 and -1e-6 <= at.y <= F64(rows) + 1e-6
    (e, l) = values_at(grid, at)
    if i == 0 {
      expect at.x < 1e-6 or at.y > F64(rows) - 1e-6 or l < F64(family.momenta.low)
    }

    if i == spots.size - 1 {
      expect at.x > F64(columns) - 1e-6 or at.y < 1e-6 or e > 99_999.999
    }
  }
}

test "each family's line is where the rotation passes its shape's" {
  for family in families {
    turns = F64(family.shape.turns) / F64(family.shape.petals)
    spots = family_spots(home, family.shape)
    for i in 2..spots.size - 1 {
      // Halfway along a piece is where it strays most. It's within a twentieth of a cell.
      middle = Spot {
        x: (spots[i - 1].x + spots[i].x) / 2.0,
        y: (spots[i - 1].y + spots[i].y) / 2.0,
      }

      (e, l) = values_at(home, middle)
      [below, above] = [e - 4.0, e + 4.0].map(
        energy => rotation_at(
          FineEnergy.units(min(energy * 1e5, 1e10 - 1.0).to_int_clamped()),
          l.round().to_int_clamped(),
        )
      ) else panic("there are two")

      // Above the families that whirl most, a particle falls in.
      expect below is some(less) and less < turns and (above else F64.infinity()) > turns
    }
  }
}

test "a family that misses the map isn't drawn" {
  (energies, momenta) = each(
    (Span.between(96_000, 97_000), Span.between(400_000, 410_000)),
    (Span.between(99_000, 100_000), Span.between(370_000, 380_000)),
    (Span.between(101_000, 102_000), Span.between(300_000, 500_000)),
    (Span.between(90_000, 102_000), Span.between(300_000, 310_000)),
  )
  expect family_spots(Grid.covering(energies, momenta), Shape { petals: 3, turns: 5 }).is_empty()
}
