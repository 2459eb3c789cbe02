import ../model/grid { home }
import ../samples { home_orbits }

test "a name only goes among its own class's cells, and first where there are fewest flowers" {
  (fate, orbits) = (each(Fate.all), home_orbits())
  cells = Set.of(orbits.filter(orbit => orbit.fate == fate).map(orbit => {
    at = spot_of(home, orbit.particle)
    (rounded_down(at.x), rounded_down(at.y))
  }))

  places = name_spots(home, orbits, fate)
  expect places.size > 100
  for place in places {
    for (right, down) in [(-10, -3), (10, -3), (0, 0), (-10, 3), (10, 3)] {
      expect cells.has((rounded_down(place.x) + right, rounded_down(place.y) + down))
    }
  }

  flowers = orbits.filter_map(orbit => orbit.flower.map(_ => spot_of(home, orbit.particle)))
  covered = places.map(place => flowers.count(flower => covers(place, flower)))
  expect covered[0] == covered.min()
}

test "a class with few cells has no name" {
  expect name_spots(home, home_orbits()[..599], :falling).is_empty()
  expect clear_spot([], Spot { x: 0.0, y: 0.0 }, []) is none
}

test "a name steps aside for the ring and the family, and for the ring if it can't for both" {
  [a, b, c] = [20.0, 50.0, 80.0].map(y => Spot { x: 60.0, y }) else panic("there are three")
  expect clear_spot([a, b, c], c, []) == a and clear_spot([a, b, c], a, []) == b
  expect clear_spot([a, b, c], a, [b]) == c and clear_spot([a, b, c], a, [b, c]) == b
  expect clear_spot([a], a, [a]) == a
}
