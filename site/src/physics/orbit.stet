// A particle with all that the atlas knows about it.
import ./fate { Fate, fate, is_borderline }
import ./flower { Flower, Rotation, Tolerance, flower, full_turn }
import ./particle { Particle, one }
import ./potential { closest_approach, energy_from_peak, rotation_per_lap }

// The closest approach and the rotation are in thousandths, just as they're shown, so a brush takes
// in exactly the particles whose figures are within it.
pub type Orbit {
  pub readonly particle: Particle,
  pub readonly fate: Fate,
  pub readonly is_borderline: Bool,
  pub readonly closest: Int?,
  pub readonly rotation: Int?,
  pub readonly flower: Flower?,
  pub readonly from_peak: Int,  // In hundred-thousandths, as the energy is.
}
  claim @fate == fate(@particle) and @is_borderline == is_borderline(@particle)

pub fn Orbit.new(particle: Particle, tolerance: Tolerance) -> Orbit {
  claim result.particle == particle

  turns = rotation_per_lap(particle)
  Orbit {
    particle,
    fate: fate(particle),
    is_borderline: is_borderline(particle),
    closest: closest_approach(particle).map(radius => rounded(radius, 1000)),
    rotation: turns.map(count => rounded(count, 1000)),
    flower: if turns is some(count) { flower(rounded(count, full_turn), tolerance) } else { none },
    from_peak: rounded(energy_from_peak(particle), one),
  }
}

fn rounded(value: F64, scale: Int) -> Int {
  (value * F64(scale)).round().to_int() else panic("a turning point or a rotation isn't finite")
}

// No two particles of one grid have the same id.
pub fn Orbit.id(self) -> Text { "{@particle.energy}/{@particle.momentum}" }
