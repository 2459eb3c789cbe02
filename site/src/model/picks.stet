// Which orbits of a selection the gallery shows.
import ../physics/flower { Shape }
import ../physics/orbit { Orbit }
import ../physics/roots { roots }

pub const shelf_size = 12

// `shapes` is how many shapes of flower the selection has, which can be more than are shown.
pub data Shelves { flowers: List<Orbit>, others: List<Orbit>, shapes: Int }

pub fn shelves(selected: [Orbit], shows_every_shape: Bool) -> Shelves {
  claim every pick in result.flowers { selected.has(pick) and pick.flower is not none }
  claim every pick in result.others { selected.has(pick) and not result.flowers.has(pick) }

  // Each shelf is as full as it can be.
  claim if shows_every_shape or result.flowers.size < shelf_size {
    has_every_shape(result.flowers, selected)
  }

  // The button that shows the rest of the shapes is drawn when `shapes` is more than a shelf holds.
  claim if result.shapes <= shelf_size { has_every_shape(result.flowers, selected) }

  claim result.flowers.all_distinct(pick => pick.flower?.shape)
  claim if selected.all_distinct(orbit => orbit) { result.others.all_distinct(pick => pick) }
  claim result.others.size
    == min(shelf_size, selected.count(orbit => not result.flowers.has(orbit)))

  // Every class that's selected has a path on one shelf or the other.
  claim every orbit in selected {
    result.flowers.has(orbit) or any pick in result.others { pick.fate == orbit.fate }
  }

  clearest = clearest_flowers(selected)
  shown = if shows_every_shape { clearest.size } else { min(clearest.size, shelf_size) }
  flowers = clearest[..shown].list()
  rest = selected.filter(orbit => orbit.flower is none or not flowers.has(orbit))
  proof count_same(
    selected,
    orbit => orbit.flower is none or not flowers.has(orbit),
    orbit => not flowers.has(orbit),
  )
  Shelves { flowers, others: sample(rest, shelf_size), shapes: clearest.size }
}

spec fn has_every_shape(picks: [Orbit], orbits: [Orbit]) -> Bool {
  every orbit in orbits {
    if orbit.flower is not none {
      any pick in picks { pick.flower?.shape == orbit.flower?.shape }
    }
  }
}

// The clearest example of each shape of flower, with the simplest shape first.
fn clearest_flowers(orbits: [Orbit]) -> List<Orbit> {
  claim every pick in result { orbits.has(pick) and pick.flower is not none }
  claim has_every_shape(result, orbits)
  claim result.all_distinct(pick => pick.flower?.shape)

  var best = Map<Shape, Orbit>()
  for done, orbit in orbits {
    invariant every shape, pick in best { orbits.has(pick) and pick.flower?.shape == shape }
    invariant every seen in orbits[..done] {
      if seen.flower is some(flower) { best.has(flower.shape) }
    }

    shape = orbit.flower?.shape else continue
    if best.get(shape) is some(rival) and flaw(rival) <= flaw(orbit) { continue }
    best[shape] = orbit
  }

  best.values().sorted_by(orbit => (orbit.flower?.shape.petals else 0, orbit.rotation else 0))
}

// A flower is clearest when it closes well, and its petals are neither stubs nor needles.
fn flaw(orbit: Orbit) -> F64 {
  (some(flower), some(depths)) = (orbit.flower, roots(orbit.particle)) else return F64.infinity()
  flower.miss_in_degrees() + 3.0 * (depths.inner / depths.outer / 5.0).ln().abs()
}

// Up to `count` orbits, shared between the classes as evenly as their sizes allow.
fn sample(orbits: [Orbit], count: Size) -> List<Orbit> {
  claim every pick in result { orbits.has(pick) }
  claim result.size == min(count, orbits.size)
  claim if orbits.all_distinct(orbit => orbit) { result.all_distinct(pick => pick) }
  claim every orbit in orbits {
    if count >= 3 {
      any pick in result { pick.fate == orbit.fate }
    }
  }

  orbiting = orbits.filter(orbit => orbit.fate == :orbiting)
  escaping = orbits.filter(orbit => orbit.fate == :escaping)
  falling = orbits.filter(orbit => orbit.fate == :falling)
  proof classes_add_up(orbits)
  shares = deal(count, [orbiting.size, escaping.size, falling.size])
  picked = strangest_first(orbiting, shares[0])
    + strangest_first(escaping, shares[1])
    + strangest_first(falling, shares[2])
  prove if count >= 3 and orbiting.size > 0 { picked[0].fate == :orbiting }
  prove if count >= 3 and escaping.size > 0 { picked[shares[0]].fate == :escaping }
  prove if count >= 3 and falling.size > 0 { picked[shares[0] + shares[1]].fate == :falling }
  picked
}

proof fn classes_add_up(orbits: [Orbit]) {
  claim orbits.size
    == orbits.count(orbit => orbit.fate == :orbiting)
      + orbits.count(orbit => orbit.fate == :escaping)
      + orbits.count(orbit => orbit.fate == :falling)

  if orbits.size > 0 { classes_add_up(orbits[..orbits.size - 1]) }
}

// Deals out places one at a time, to each class in turn that has an orbit left to fill one.
fn deal(places: Size, sizes: [Size; 3]) -> [Size; 3] {
  claim result[0] + result[1] + result[2] == min(places, sizes[0] + sizes[1] + sizes[2])
  claim every i in 0..3 { result[i] <= sizes[i] }
  claim every i in 0..3 {
    every j in 0..3 { result[i] == sizes[i] or result[j] <= result[i] + 1 }
  }

  var shares: [Size; 3] = [0; 3]
  for round in 0..places {
    invariant shares[0] + shares[1] + shares[2] <= places
    invariant every i in 0..3 { shares[i] <= min(round, sizes[i]) }
    invariant every i in 0..3 {
      shares[0] + shares[1] + shares[2] == places or shares[i] == min(round, sizes[i])
    }

    for i in 0..3 {
      if shares[0] + shares[1] + shares[2] < places and shares[i] < sizes[i] { shares[i] += 1 }
    }
  }

  shares
}

// Paths are strangest next to the barrier's peak, so the picks crowd there and thin out beyond.
fn strangest_first(orbits: [Orbit], count: Size) -> List<Orbit> {
  claim result.size == count and every pick in result { orbits.has(pick) }
  claim if count <= orbits.size and orbits.all_distinct(orbit => orbit) {
    result.all_distinct(pick => pick)
  }

  ranked = orbits.sorted_by(orbit => orbit.from_peak)
  proof permutation_distinct(orbits, ranked, orbit => orbit)
  ranks(count, ranked.size).map(rank => ranked[rank])
}

// Which of `size` orbits to pick, with gaps that widen by the cube.
fn ranks(count: Size, size: Size) -> List<Int> {
  claim result.size == count
  claim if count <= size { are_rising(result) }

  var found = List<Int>()
  (spare, scale) = (size - count, max(count - 1, 1).pow(3))
  for i in 0..count {
    invariant found.size == i
    invariant if spare >= 0 {
      are_rising(found) and every rank in found { rank < i + spare * (i * i * i) / scale }
    }

    found.push(i + spare * i.pow(3) / scale)
  }

  found
}

spec fn are_rising(numbers: [Int]) -> Bool {
  every later in 0..numbers.size {
    every earlier in 0..later { numbers[earlier] < numbers[later] }
  }
}
