// A test particle near a Schwarzschild black hole, in units where G = c = M = 1.
//
// Its starting motion is kept exactly, so that no rounding can decide its fate.
import ./energy { Energy, FineEnergy, energy_scale }

// Angular momentum and turning points are both in M, and are counted in steps of 0.00001 M.
pub const steps_per_m = 100_000

pub const most_momentum = 900_000

// Every stable orbit reaches 6 M or more, and the barrier's peak is always inside that.
pub const least_radius = 6
pub const most_radius = 40

// In steps, per unit of the particle's mass.
pub type Momentum = Int where 0 <= it <= most_momentum

pub type Radius = Int where least_radius <= it <= most_radius
pub type Heading = inward | outward
pub data Launch { radius: Radius, heading: Heading }

// A place on the map. Whether a particle can start with these depends on the launch.
pub data Conditions { energy: Energy, momentum: Momentum }

pub type Particle {
  pub readonly energy: Energy,
  pub readonly momentum: Momentum,
  pub readonly launch: Launch,
}
  claim can_be_at(@energy, @momentum, @launch.radius, 1)

pub fn Particle.conditions(self) -> Conditions {
  Conditions { energy: @energy, momentum: @momentum }
}

// Whether E² ≥ (1 − 2/r)(1 + L²/r²), the effective potential, at the radius r = top / bottom.
// Inward or outward motion has to turn around before any radius where this is false.
pub spec fn can_be_at(energy: FineEnergy, momentum: Int, top: Int, bottom: Int) -> Bool {
  energy.units * energy.units * top * top * top
    >= energy_scale * (top - 2 * bottom)
      * (steps_per_m * steps_per_m * top * top + momentum * momentum * bottom * bottom)
}

// There's no such particle if its energy is below the potential where it would start.
pub fn Particle.launched(energy: Energy, momentum: Momentum, launch: Launch) -> Particle? {
  claim (result is not none) == can_be_at(energy, momentum, launch.radius, 1)
  claim if result is some(made) {
    made.energy == energy and made.momentum == momentum and made.launch == launch
  }

  if not can_start(energy, momentum, launch.radius) { return none }
  Particle { energy, momentum, launch }
}

// The particle from the radius that's nearest to the launch's, of those where it can start.
pub fn Particle.launched_near(energy: Energy, momentum: Momentum, launch: Launch) -> Particle? {
  claim if result is some(made) {
    made.energy == energy and made.momentum == momentum and made.launch.heading == launch.heading
  }

  claim every radius in least_radius..=most_radius {
    if can_be_at(energy, momentum, radius, 1) {
      result is some(made) and launch.distance_to(made.launch.radius) <= launch.distance_to(radius)
    }
  }

  var nearest: Particle? = none
  for radius in least_radius..=most_radius {
    found = Particle.launched(energy, momentum, Launch { ..launch, radius }) else continue
    if nearest is some(rival)
        and launch.distance_to(rival.launch.radius) <= launch.distance_to(radius) {
      continue
    }

    nearest = found
  }

  nearest
}

fn Launch.distance_to(self, radius: Radius) -> Int { (radius - @radius).abs() }

// The least energy with which a particle can start at a radius. It may be over most_energy.
pub fn least_to_start(momentum: Momentum, radius: Radius) -> FineEnergy {
  claim can_be_at(result, momentum, radius, 1)
  claim not can_be_at(result - FineEnergy.units(1), momentum, radius, 1)

  least = (2 * energy_scale).partition_point(
    units => not can_start(FineEnergy.units(units), momentum, radius)
  )
  FineEnergy.units(least)
}

fn can_start(energy: FineEnergy, momentum: Momentum, radius: Radius) -> Bool {
  claim result == can_be_at(energy, momentum, radius, 1)

  r: Int = radius
  potential = (r - 2) * (steps_per_m * steps_per_m * r * r + momentum * momentum)
  i128(energy.units * r * r * r) * energy.units >= i128(potential) * energy_scale
}

// A count of steps, in M.
pub fn real(steps: Int) -> F64 { F64(steps) / F64(steps_per_m) }
