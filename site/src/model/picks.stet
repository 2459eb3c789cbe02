// Which orbits of a selection the gallery shows.
import ../physics/fate { Fate }
import ../physics/flower { Shape }
import ../physics/orbit { Orbit }
import ../physics/potential { closest_approach, farthest_reach }

// The clearest example of each shape of flower, with the simplest shape first.
pub fn clearest_flowers(orbits: [Orbit]) -> List<Orbit> {
  claim every pick in result { orbits.has(pick) and pick.flower is not none }

  var best = Map<Shape, Orbit>()
  for orbit in orbits {
    shape = orbit.flower?.shape else continue
    if best.get(shape) is some(rival) and flaw(rival) <= flaw(orbit) { continue }
    best[shape] = orbit
  }

  best.values().sorted_by(orbit => (orbit.flower?.shape.petals else 0, orbit.rotation else 0))
}

// A flower is clearest when it closes well, and its petals are neither stubs nor needles.
fn flaw(orbit: Orbit) -> F64 {
  (some(flower), some(inner), some(outer)) = (
    orbit.flower,
    closest_approach(orbit.particle),
    farthest_reach(orbit.particle),
  ) else return F64.infinity()
  flower.miss_in_degrees() + 3.0 * (outer / inner / 5.0).ln().abs()
}

// Up to `count` orbits, shared between the classes as evenly as their sizes allow.
pub fn sample(orbits: [Orbit], count: Size) -> List<Orbit> {
  classes = Fate.all.map(fate => orbits.filter(orbit => orbit.fate == fate))
  var shares = List.filled(classes.size, 0)
  for _ in 0..count {
    for i, members in classes {
      if shares.sum() < count and shares[i] < members.size { shares[i] += 1 }
    }
  }

  var picked = List<Orbit>()
  for i, members in classes { picked.append(strangest_first(members, shares[i])) }
  picked
}

// Paths are strangest next to the barrier's peak, so the picks crowd there and thin out beyond.
fn strangest_first(orbits: [Orbit], count: Int) -> List<Orbit> {
  ranked = orbits.sorted_by(orbit => orbit.from_peak)
  List.filled_by(
    count,
    i => ranked[i + (ranked.size - count) * i.pow(3) / max(count - 1, 1).pow(3)],
  )
}
