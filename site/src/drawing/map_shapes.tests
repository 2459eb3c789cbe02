import ../model/grid { home }
import ../samples { home_orbits }

// The left edge, the top and the length of each rectangle in an outline.
fn rectangles(outline: Str) -> List<(Int, Int, Int)> {
  outline.split('M').list().filter_map(part => {
    numbers = part.replace("h", " ").replace("v", " ").split(' ').list().filter_map(n => n.to_int())
    if numbers is [x, y, length, ..] { (x, y, length) } else { none }
  })
}

test "each orbit's cell is painted once, in its class" {
  orbits = home_orbits()
  var painted = Map<(Int, Int), Fate>()
  for patch in patches(home, orbits, 10_000) {
    expect 0 <= patch.shade < shades
    for (left, y, length) in rectangles(patch.outline) {
      for x in left..left + length {
        cell = (10_240_000_000 - 8_000_000 * y, 330_000 + 1250 * x)
        expect not painted.has(cell)
        painted[cell] = patch.fate
      }
    }
  }

  expect painted == Map.of(orbits, orbit => {
    cell: (Int, Int) = (orbit.particle.energy, orbit.particle.momentum)
    (cell, orbit.fate)
  })
}

test "the two thresholds cross at E = 1 and L = 4" {
  expect escape_line(home) == "M0 30.5L121 30.5"
  expect peak_line(home).contains("L56.5 30.5L")
}
