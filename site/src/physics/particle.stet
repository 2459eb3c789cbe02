// A test particle near a Schwarzschild black hole, in units where G = c = M = 1.
//
// Its starting motion is kept in whole numbers, so that no rounding can decide its fate.

// Energy and angular momentum are counted in hundred-thousandths, so this stands for 1.
pub const one = 100_000

pub const least_energy = 80_000
pub const most_energy = 140_000
pub const most_momentum = 900_000

// Every stable orbit reaches 6 M or more, and the barrier's peak is always inside that.
pub const least_radius = 6
pub const most_radius = 40

// Both are per unit of the particle's mass.
pub type Energy = Int where least_energy <= it <= most_energy
pub type Momentum = Int where 0 <= it <= most_momentum

pub type Radius = Int where least_radius <= it <= most_radius
pub type Heading = inward | outward
pub data Launch { radius: Radius, heading: Heading }

pub type Particle {
  pub readonly energy: Energy,
  pub readonly momentum: Momentum,
  pub readonly launch: Launch,
}
  claim can_be_at(@energy, @momentum, @launch.radius, 1)

// Whether E² ≥ (1 − 2/r)(1 + L²/r²), the effective potential, at the radius r = top / bottom.
// Inward or outward motion has to turn around before any radius where this is false.
pub spec fn can_be_at(energy: Int, momentum: Int, top: Int, bottom: Int) -> Bool {
  energy * energy * top * top * top
    >= (top - 2 * bottom) * (one * one * top * top + momentum * momentum * bottom * bottom)
}

// There's no such particle if its energy is below the potential where it would start.
pub fn Particle.launched(energy: Energy, momentum: Momentum, launch: Launch) -> Particle? {
  claim (result is not none) == can_be_at(energy, momentum, launch.radius, 1)
  claim if result is some(made) {
    made.energy == energy and made.momentum == momentum and made.launch == launch
  }

  r: Int = launch.radius
  potential = (r - 2) * (one * one * r * r + momentum * momentum)
  if energy * energy * r * r * r < potential { return none }
  Particle { energy, momentum, launch }
}

// The number that a count of hundred-thousandths stands for.
pub fn real(count: Int) -> F64 { F64(count) / F64(one) }
