// Where a particle's motion turns around.
//
// Whether it does, and where to within a step of 0.00001 M, are settled in whole numbers, so that
// they can be proved. turning_proofs.stet says what the answers mean. Floats add the last digits.
import ./barrier { barrier }
import ./energy { energy_scale, escape_energy }
import ./fate { fate }
import ./floats { within }
import ./particle { Particle, can_be_at, real, steps_per_m }
import ./roots { lone_root, roots }

// No particle with E < 1 gets this far out.
const beyond_reach = 10_000_000_001 * steps_per_m

// What 1 comes to in E², and 2 M in E²·r.
const squared_unit = i128(energy_scale) * energy_scale
const twice_unit = 2 * steps_per_m * squared_unit

// A radius, in steps of 0.00001 M.
pub type RadiusSteps = Int where 2 * steps_per_m <= it <= beyond_reach

// The particle turns from `low` steps out to one step farther, and `radius` is where, in M.
pub type TurningPoint { pub readonly low: RadiusSteps, pub readonly radius: F64 }
  claim real(@low) <= @radius <= real(@low + 1)

fn TurningPoint.new(low: RadiusSteps, estimate: F64) -> TurningPoint {
  claim result.low == low

  TurningPoint { low, radius: within(estimate, real(low), real(low + 1)) }
}

// Where the particle stops coming in, if it ever does. One that's launched outward and escapes
// never comes in.
pub fn closest_approach(particle: Particle) -> TurningPoint? {
  claim (result is not none) == match fate(particle) {
    :orbiting => true
    :escaping => particle.launch.heading == :inward
    :falling => false
  }

  if particle.launch.heading == :outward and fate(particle) == :escaping { return none }
  estimate = 1.0 / (try roots(particle)).inner
  TurningPoint(innermost_step(particle, estimate) - 1, estimate)
}

// Where the particle stops going out, if it ever does.
pub fn farthest_reach(particle: Particle) -> TurningPoint? {
  claim (result is not none) == match fate(particle) {
    :orbiting => particle.energy < escape_energy
    :escaping => false
    :falling => particle.launch.heading == :outward
  }

  if particle.energy >= escape_energy { return none }
  found = roots(particle)
  if found is none and particle.launch.heading == :inward { return none }
  estimate = 1.0 / (found?.outer else lone_root(particle))
  TurningPoint(outermost_step(particle, estimate), estimate)
}

pub fn turning_radii(particle: Particle) -> List<F64> {
  [closest_approach(particle), farthest_reach(particle)].filter_map(turn => turn?.radius)
}

fn is_allowed(particle: Particle, radius: RadiusSteps) -> Bool {
  claim result == can_be_at(particle.energy, particle.momentum, radius, steps_per_m)

  (e, l, r) = (particle.energy.units, particle.momentum, i128(radius))
  without_spin = i128(e - energy_scale) * (e + energy_scale) * r + twice_unit
  spin = i128(l * l)

  // This is without_spin·r² ≥ L²·(r − 2), whose sides don't fit. It's divided by r twice, and
  // rounding the right side up each time changes no answer.
  once = spin * squared_unit - spin * twice_unit / r
  without_spin >= (once + r - 1) / r
}

// Whether the particle comes in as far as this. It may be allowed on the far side of the barrier
// too, but it can't get there. From the peak to the bottom of the well, r² ≤ L²(r − 3).
pub fn comes_in_to(particle: Particle, radius: RadiusSteps) -> Bool {
  l = particle.momentum
  is_outside_peak =
    radius >= 6 * steps_per_m or steps_per_m * radius * radius <= l * l * (radius - 3 * steps_per_m)
  is_outside_peak and is_allowed(particle, radius)
}

// The least radius that the particle comes in to. It turns between this and the next one down.
fn innermost_step(particle: Particle, guess: F64) -> RadiusSteps {
  proved require barrier(particle.energy, particle.momentum) != :open
  claim 3 * steps_per_m < result <= particle.launch.radius * steps_per_m
  claim comes_in_to(particle, result) and not comes_in_to(particle, result - 1)

  first_where(
    3 * steps_per_m,
    particle.launch.radius * steps_per_m,
    guess,
    r => comes_in_to(particle, r),
  )
}

// The greatest radius that the particle goes out to. It turns between this and the next one up.
fn outermost_step(particle: Particle, guess: F64) -> RadiusSteps {
  proved require particle.energy < escape_energy
  claim result >= particle.launch.radius * steps_per_m
  claim can_be_at(particle.energy, particle.momentum, result, steps_per_m)
  claim not can_be_at(particle.energy, particle.momentum, result + 1, steps_per_m)

  start = particle.launch.radius * steps_per_m
  first_where(start, beyond_reach, guess, r => not is_allowed(particle, r)) - 1
}

// Where a test that's false at `low` and true at `high` changes. The guess is in M, and can only
// make the search quicker.
fn first_where(
  low: RadiusSteps,
  high: RadiusSteps,
  guess: F64,
  is_past: fn(RadiusSteps) -> Bool,
) -> RadiusSteps {
  proved require low < high, not is_past(low), is_past(high)
  claim low < result <= high and is_past(result) and not is_past(result - 1)

  likely = (guess * F64(steps_per_m)).ceil().to_int_clamped(low + 1, high)
  if is_past(likely) and not is_past(likely - 1) { return likely }
  low + (high - low).partition_point(offset => not is_past(low + offset))
}
