import math { pi }
import ../samples { home_orbits, launched, under_peak }
import ./energy { Energy, from_steps }
import ./flower { Shape }
import ./particle { Launch, Momentum, Radius }
import ./turning { closest_approach, farthest_reach }

test "an orbit has the figures of its particle" {
  orbit = Orbit(launched(0.9648, 370_000), 5)
  expect (orbit.fate, orbit.is_borderline) == (:orbiting, true)
  expect orbit.closest == 4617 and orbit.rotation == 2750
  expect orbit.flower?.shape == Shape { petals: 4, turns: 11 }
}

test "the survey has one orbit for each cell where a particle can start" {
  orbits = home_orbits()
  expect orbits.size == 9140
  expect Set.of(orbits.map(orbit => orbit.id())).size == 9140
}

test "only orbiting particles have laps, and falling ones have no closest approach" {
  for orbit in home_orbits(each(:inward, :outward)) {
    if orbit.fate != :orbiting { expect orbit.rotation is none and orbit.flower is none }
    if orbit.fate == :falling { expect orbit.closest is none }
  }
}

// Darwin's integral for the turns in a lap, which needs only the two turning points.
fn turns_between(inner: F64, outer: F64) -> F64 {
  (latus, eccentricity) = (2.0 * inner * outer / (inner + outer), (outer - inner) / (outer + inner))
  var total = 0.0
  for i in 0..1000 {
    anomaly = pi * (F64(i) + 0.5) / 1000.0
    total += (latus / (latus - 6.0 - 2.0 * eccentricity * anomaly.cos())).sqrt()
  }

  total / 1000.0
}

fn expect_true_figures(particle: Particle, tolerance: Tolerance) {
  orbit = Orbit(particle, tolerance)
  (some(inner), some(outer)) =
    (closest_approach(particle)?.radius, farthest_reach(particle)?.radius) else return
  turns = turns_between(inner, outer)
  expect orbit.closest is some(shown) and F64(shown).is_near(1000.0 * inner, 0.5)
  expect orbit.rotation is some(shown) and F64(shown).is_near(1000.0 * turns, 0.501)

  // A rotation is rounded to a millionth of a turn, which is up to 0.0011° after six laps.
  misses =
    List.filled_by(7, laps => 360.0 * (F64(laps) * turns - (F64(laps) * turns).round()).abs())
  for laps in 1..(orbit.flower?.shape.petals else 7) {
    expect misses[laps] > F64(tolerance) - 0.002
  }

  if orbit.flower is some(found) {
    expect found.miss_in_degrees().is_near(misses[found.shape.petals], 0.002)
    expect found.miss_in_degrees() <= F64(tolerance)
    expect F64(found.shape.turns) == (F64(found.shape.petals) * turns).round()
  }
}

test "the rotation and the flower agree with Darwin's integral, all over the bound orbits" {
  (radius, tolerance): (Radius, Tolerance) = each((6, 10), (12, 5), (40, 1))
  for energy in 94_300..100_000 by 211 {
    for momentum in 346_500..900_000 by 2003 {
      if Particle.launched(from_steps(energy), momentum, Launch { radius, heading: :inward })
          is some(particle) {
        expect_true_figures(particle, tolerance)
      }
    }
  }
}

// The figures are from a calculation to 60 digits.
test "the tenth decimal of an energy is as good as the fifth" {
  (energy, momentum, turns, inner, outer): (Energy, Momentum, F64, F64, F64) = each(
    (0.9877458769, 390_000, 7.60924039, 4.1112906452, 73.8856932560),
    (0.9899477146, 391_828, 8.39608277, 4.0890831287, 91.8042259751),
    (0.9506089148, 355_670, 11.04809940, 4.8911805765, 10.9768708674),
    (0.9999999999, 400_000, 5.80668904, 4.0000800024, 9999999992.500000),
    (0.9999999999, 440_000, 1.35085459, 6.8563333138, 9999999990.820000),
    (0.9449111826, 350_000, 2.64575135, 6.9995533772, 7.0004466228),
  )
  particle = launched(energy, momentum, radius: 7)
  expect rotation_per_lap(particle) is some(found) and found.is_near(turns, 1e-7)
  expect closest_approach(particle)?.radius is some(found) and found.is_near(inner, 1e-9)
  expect farthest_reach(particle)?.radius is some(found)
    and found.is_near(outer, 1e-9 + 1e-15 * outer)
}

test "the rotation and the flower agree with Darwin's integral, just under the peak" {
  for momentum in 346_500..400_000 by 97 {
    if Particle.launched(under_peak(momentum), momentum, Launch { radius: 6, heading: :inward })
        is some(particle) {
      expect_true_figures(particle, 10)
    }
  }
}
