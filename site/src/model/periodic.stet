// The periodic table: for one angular momentum, the orbit that closes exactly into each shape.
import ../physics/energy { Energy, FineEnergy, energy_scale }
import ../physics/family { circular_member, last_member, member_with }
import ../physics/fate { fate_at, is_borderline_at }
import ../physics/fate_proofs { marks_ignore_heading }
import ../physics/floats { rounded }
import ../physics/flower { Shape, most_petals }
import ../physics/orbit { Orbit, Thousandths, in_thousandths }
import ../physics/particle { Heading, Launch, Momentum, Particle, real, steps_per_m }
import ../physics/roots { roots_at }
import ../physics/rotation { rotation_at }
import ./span { Span }

const most_turns_per_petal = 4

// A shape of the table, and the angular momenta at which it exists.
pub data Family { key shape: Shape, momenta: Span }

pub const families = all_families()

// The shape of an orbit's flower, if it's one of the table's.
pub fn tabled_shape(orbit: Orbit) -> Shape? {
  shape = try orbit.flower?.shape
  if families.any(family => family.shape == shape) { shape } else { none }
}

// The simplest shape comes first.
fn all_families() -> List<Family> {
  var found = List<Family>()
  for petals in 1..=most_petals {
    for turns in petals + 1..=most_turns_per_petal * petals {
      if turns.gcd(petals) == 1 { found.push(Family(Shape { petals, turns })) }
    }
  }

  found
}

fn Family.new(shape: Shape) -> Family {
  low = (circular_member(shape).momentum * F64(steps_per_m)).ceil()
  high = (last_member(shape, _ => true).momentum * F64(steps_per_m)).floor()
  (some(least), some(most)) =
    (low.to_int(), high.to_int()) else panic("a bound orbit's L is finite")
  Family { shape, momenta: Span { low: least, high: most } }
}

// The orbit that closes exactly into a shape, which has a tile in the periodic table.
//
// The energy is rounded to ten decimals, and the figures are those of the rounded energy. None of
// them depends on the launch, and the orbit may not cross a radius that it could be launched from.
pub type ExactOrbit {
  pub readonly key shape: Shape,
  pub readonly energy: Energy,
  pub readonly momentum: Momentum,
  pub readonly is_borderline: Bool,
  pub readonly closest: Thousandths,
  pub readonly farthest: Thousandths,
}
  claim closes(@shape, @energy, @momentum)
  claim every heading: Heading {
    fate_at(@energy, @momentum, heading) == :orbiting
      and @is_borderline == is_borderline_at(@energy, @momentum, heading)
  }

// Whether a lap for each petal comes to within 0.1° of the shape's turns.
fn closes(shape: Shape, energy: Energy, momentum: Momentum) -> Bool {
  rotation_at(energy, momentum) is some(turns)
    and (turns * F64(shape.petals) - F64(shape.turns)).abs() * 360.0 <= 0.1
}

fn ExactOrbit.new(shape: Shape, momentum: Momentum) -> ExactOrbit {
  claim result.shape == shape and result.momentum == momentum

  closing = member_with(shape, real(momentum)).energy
  energy: Energy = FineEnergy.units(rounded(closing, energy_scale))
  if not closes(shape, energy, momentum) { panic("an orbit of the periodic table doesn't close") }

  proof marks_ignore_heading(energy, momentum)
  depths = roots_at(energy, momentum) else panic("an orbit that closes has turning points")
  ExactOrbit {
    shape,
    energy,
    momentum,
    is_borderline: is_borderline_at(energy, momentum, :inward),
    closest: in_thousandths(1.0 / depths.inner),
    farthest: in_thousandths(1.0 / depths.outer),
  }
}

// The orbit that choosing its tile gives, which is a flower at even the least tolerance.
pub fn ExactOrbit.orbit_near(self, launch: Launch) -> Orbit? {
  claim if result is some(orbit) {
    (orbit.particle.energy, orbit.particle.momentum) == (@energy, @momentum)
      and orbit.fate == :orbiting
      and orbit.is_borderline == @is_borderline
  }

  Orbit(try Particle.launched_near(@energy, @momentum, launch), 1)
}

pub data PeriodicTable { orbits: List<ExactOrbit>, missing: List<Family> }

// Each of these shapes has an orbit just when L is in its range, and otherwise it's missing.
spec fn PeriodicTable.covers(self, some_families: [Family], momentum: Momentum) -> Bool {
  @orbits.size + @missing.size == some_families.size and every family in some_families {
    @orbits.any(exact => exact.shape == family.shape) == family.momenta.has(momentum)
      and @missing.has(family) != family.momenta.has(momentum)
  }
}

pub fn periodic_table(momentum: Momentum) -> PeriodicTable {
  claim result.covers(families, momentum)
  claim every exact in result.orbits { exact.momentum == momentum }
  claim every i in 1..result.orbits.size { result.orbits[i - 1].energy <= result.orbits[i].energy }

  var orbits = List<ExactOrbit>(), missing = List<Family>()
  for done, family in families {
    invariant orbits.size + missing.size == done
    invariant every exact in orbits {
      exact.momentum == momentum and any seen in families[..done] {
        seen.shape == exact.shape and seen.momenta.has(momentum)
      }
    }

    invariant every seen in families[..done] {
      if seen.momenta.has(momentum) {
        orbits.any(exact => exact.shape == seen.shape)
      } else {
        missing.has(seen)
      }
    }

    invariant every absent in missing { not absent.momenta.has(momentum) }

    if family.momenta.has(momentum) {
      orbits.push(ExactOrbit(family.shape, momentum))
    } else {
      missing.push(family)
    }
  }

  prove every a in families {
    every b in families { a.shape != b.shape or a == b }
  }

  prove PeriodicTable { orbits, missing }.covers(families, momentum)
  PeriodicTable { orbits: orbits.sorted_by(exact => exact.energy), missing }
}
