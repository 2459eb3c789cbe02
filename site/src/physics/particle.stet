// A test particle near a Schwarzschild black hole, in units where G = c = M = 1.
//
// Its starting motion is kept in whole numbers, so that no rounding can decide its fate.

// Angular momentum is counted in hundred-thousandths, or steps, so this stands for 1.
pub const one = 100_000

// Energy is counted in ten-billionths, so each of its steps has `one` parts.
pub const escape_energy = one * one

pub const least_energy = 8_000_000_000
pub const most_energy = 14_000_000_000
pub const most_momentum = 900_000

// Every stable orbit reaches 6 M or more, and the barrier's peak is always inside that.
pub const least_radius = 6
pub const most_radius = 40

// Both are per unit of the particle's mass.
pub type Energy = Int where least_energy <= it <= most_energy
pub type Momentum = Int where 0 <= it <= most_momentum

pub type Radius = Int where least_radius <= it <= most_radius
pub type Heading = inward | outward
pub data Launch { radius: Radius, heading: Heading }

pub type Particle {
  pub readonly energy: Energy,
  pub readonly momentum: Momentum,
  pub readonly launch: Launch,
}
  claim can_be_at(@energy, @momentum, @launch.radius, 1)

// Whether E² ≥ (1 − 2/r)(1 + L²/r²), the effective potential, at the radius r = top / bottom.
// Inward or outward motion has to turn around before any radius where this is false.
pub spec fn can_be_at(energy: Int, momentum: Int, top: Int, bottom: Int) -> Bool {
  energy * energy * top * top * top
    >= escape_energy * (top - 2 * bottom)
      * (one * one * top * top + momentum * momentum * bottom * bottom)
}

// There's no such particle if its energy is below the potential where it would start.
pub fn Particle.launched(energy: Energy, momentum: Momentum, launch: Launch) -> Particle? {
  claim (result is not none) == can_be_at(energy, momentum, launch.radius, 1)
  claim if result is some(made) {
    made.energy == energy and made.momentum == momentum and made.launch == launch
  }

  if not can_start(energy, momentum, launch.radius) { return none }
  Particle { energy, momentum, launch }
}

// The particle from the radius that's nearest to the launch's, of those where it can start.
pub fn Particle.launched_near(energy: Energy, momentum: Momentum, launch: Launch) -> Particle? {
  claim if result is some(made) {
    made.energy == energy and made.momentum == momentum and made.launch.heading == launch.heading
  }

  claim every radius in least_radius..=most_radius {
    if can_be_at(energy, momentum, radius, 1) {
      result is some(made) and launch.distance_to(made.launch.radius) <= launch.distance_to(radius)
    }
  }

  var nearest: Particle? = none
  for radius in least_radius..=most_radius {
    found = Particle.launched(energy, momentum, Launch { ..launch, radius }) else continue
    if nearest is some(rival)
        and launch.distance_to(rival.launch.radius) <= launch.distance_to(radius) {
      continue
    }

    nearest = found
  }

  nearest
}

fn Launch.distance_to(self, radius: Radius) -> Int { (radius - @radius).abs() }

// The least energy with which a particle can start at a radius. It may be over most_energy.
pub fn least_to_start(momentum: Momentum, radius: Radius) -> Int {
  claim can_be_at(result, momentum, radius, 1) and not can_be_at(result - 1, momentum, radius, 1)

  (2 * escape_energy).partition_point(energy => not can_start(energy, momentum, radius))
}

fn can_start(energy: Int, momentum: Momentum, radius: Radius) -> Bool {
  claim result == can_be_at(energy, momentum, radius, 1)

  r: Int = radius
  potential = (r - 2) * (one * one * r * r + momentum * momentum)
  i128(energy * r * r * r) * energy >= i128(potential) * escape_energy
}

// The number that a count of hundred-thousandths stands for.
pub fn real(count: Int) -> F64 { F64(count) / F64(one) }

pub fn real_energy(energy: Int) -> F64 { F64(energy) / F64(escape_energy) }

// The grid and the brushes count energy in whole steps. This is the nearest.
pub fn in_steps(energy: Energy) -> Int {
  claim -one <= 2 * (energy - result * one) < one

  (energy + one / 2) / one
}

pub fn from_steps(steps: Int) -> Energy { steps * one }
