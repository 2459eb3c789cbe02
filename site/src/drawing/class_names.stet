// Where on the map to write each class's name, so that it's out of the way of what's drawn there.
import ../model/grid { Grid }
import ../physics/fate { Fate }
import ../physics/orbit { Orbit }
import ./map_shapes { spot_of }
import ./svg { Spot }

// About how many cells a name reaches each way from its middle.
const half_width = 10.0
const half_height = 3.0

// The chosen ring reaches about this far from its own middle.
const ring_radius = 4.0

fn covers(name: Spot, other: Spot, margin: F64 = 0.0) -> Bool {
  (other.x - name.x).abs() <= half_width + margin
    and (other.y - name.y).abs() <= half_height + margin
}

// The places where a name fits among its class's cells, with the best first: the one on the fewest
// flowers, and then the nearest to the class's middle. A class with too few cells has no name.
pub fn name_spots(grid: Grid, orbits: [Orbit], fate: Fate) -> List<Spot> {
  members = orbits.filter(orbit => orbit.fate == fate)
  if members.size < 600 { return [] }

  cells = members.map(orbit => spot_of(grid, orbit.particle))
  middle_row = cells.filter(cell => cell.y == cells[cells.size / 2].y)
  middle = middle_row[middle_row.size / 2]

  // The cells of a row come from left to right, and a class has one run of them.
  var runs = Map<Int, (F64, F64)>()
  for cell in cells {
    runs.get_or_insert(rounded_down(cell.y), (cell.x, cell.x)).1 = cell.x
  }

  // Trying every other row and column is enough, and is four times as quick.
  places = cells.filter(
    cell => rounded_down(cell.x - middle.x) % 2 == 0
      and rounded_down(cell.y - middle.y) % 2 == 0
      and fits(cell, runs)
  )
  if places.is_empty() { return [middle] }

  flowers = members.filter_map(orbit => orbit.flower.map(_ => spot_of(grid, orbit.particle)))
  ranked = places.map(
    place => (
      flowers.count(flower => covers(place, flower)),
      (place.x - middle.x).powi(2) + (place.y - middle.y).powi(2),
      place,
    )
  )
  ranked.sorted_by(rank => (rank.0, rounded_down(rank.1))).map(rank => rank.2)
}

fn fits(name: Spot, runs: Map<Int, (F64, F64)>) -> Bool {
  [name.y - half_height, name.y + half_height].all(
    y => runs.get(rounded_down(y)) is some((left, right))
      and left <= name.x - half_width
      and name.x + half_width <= right
  )
}

fn rounded_down(value: F64) -> Int { value.floor().to_int() else panic("a cell is on the map") }

// The best of a name's places that's clear of the chosen ring and of the family's line, if any is.
pub fn clear_spot(places: [Spot], ring: Spot, family: [Spot]) -> Spot? {
  off_ring = places.filter(place => not covers(place, ring, margin: ring_radius))
  clear = off_ring.first_where(place => not family.any(point => covers(place, point)))
  clear else off_ring.first() else places.first()
}
