import ../samples { home_orbits, launched }
import ./flower { Shape }

test "an orbit has the figures of its particle" {
  orbit = Orbit(launched(96_480, 370_000), 5)
  expect (orbit.fate, orbit.is_borderline) == (:orbiting, true)
  expect orbit.closest == 4617 and orbit.rotation == 2750
  expect orbit.flower?.shape == Shape { petals: 4, turns: 11 }
}

test "the survey has one orbit for each cell where a particle can start" {
  orbits = home_orbits()
  expect orbits.size == 9140
  expect Set.of(orbits.map(orbit => orbit.id())).size == 9140
}

test "only orbiting particles have laps, and falling ones have no closest approach" {
  for orbit in home_orbits(each(:inward, :outward)) {
    if orbit.fate != :orbiting { expect orbit.rotation is none and orbit.flower is none }
    if orbit.fate == :falling { expect orbit.closest is none }
  }
}
