// Turning points in whole numbers, so that they can be proved to be the potential's.
//
// A radius is in hundred-thousandths of M here. Each search takes a guess in M, which can only make
// it quicker. turning_proofs.stet says what the answers mean.
import ./barrier { barrier }
import ./energy { energy_scale, escape_energy }
import ./fate { fate }
import ./floats { within }
import ./particle { Particle, can_be_at, real, steps_per_m }
import ./roots { lone_root, roots }

// No particle with E < 1 gets this far out.
const beyond_reach = 10_000_000_001 * steps_per_m

// What 1 comes to in E², and 2 M in E²·r.
const squared_unit = i128(energy_scale) * energy_scale
const twice_unit = 2 * steps_per_m * squared_unit

pub type Mark = Int where 2 * steps_per_m <= it <= beyond_reach

// Where the particle stops coming in, if it ever does, in hundred-thousandths and rounded up. One
// that's launched outward and escapes never comes in.
pub fn closest_mark(particle: Particle) -> Mark? {
  claim (result is not none) == match fate(particle) {
    :orbiting => true
    :escaping => particle.launch.heading == :inward
    :falling => false
  }

  inner_mark(particle, try closest_estimate(particle))
}

fn closest_estimate(particle: Particle) -> F64? {
  if particle.launch.heading == :outward and fate(particle) == :escaping { return none }
  1.0 / (try roots(particle)).inner
}

// Where the particle stops going out, if it ever does, in hundred-thousandths and rounded down.
pub fn farthest_mark(particle: Particle) -> Mark? {
  claim (result is not none) == match fate(particle) {
    :orbiting => particle.energy < escape_energy
    :escaping => false
    :falling => particle.launch.heading == :outward
  }

  outer_mark(particle, try farthest_estimate(particle))
}

fn farthest_estimate(particle: Particle) -> F64? {
  if particle.energy >= escape_energy { return none }
  if roots(particle) is some(found) { return 1.0 / found.outer }
  if particle.launch.heading == :inward { return none }
  1.0 / lone_root(particle)
}

pub fn closest_approach(particle: Particle) -> F64? {
  claim if fate(particle) == :orbiting { result is not none }
  claim if fate(particle) == :falling { result is none }
  claim match closest_mark(particle) {
    some(mark) => result is some(radius) and real(mark - 1) <= radius <= real(mark)
    none => result is none
  }

  estimate = try closest_estimate(particle)
  within_step(estimate, inner_mark(particle, estimate) - 1)
}

pub fn farthest_reach(particle: Particle) -> F64? {
  claim if fate(particle) == :orbiting and particle.energy < escape_energy { result is not none }
  claim if fate(particle) == :escaping { result is none }
  claim match farthest_mark(particle) {
    some(mark) => result is some(radius) and real(mark) <= radius <= real(mark + 1)
    none => result is none
  }

  estimate = try farthest_estimate(particle)
  within_step(estimate, outer_mark(particle, estimate))
}

// Holds an estimate to the step of 0.00001 M that starts at `mark`.
fn within_step(estimate: F64, mark: Mark) -> F64 {
  claim real(mark) <= result <= real(mark + 1)

  within(estimate, real(mark), real(mark + 1))
}

pub fn turning_points(particle: Particle) -> List<F64> {
  [closest_approach(particle), farthest_reach(particle)].filter_map(radius => radius)
}

fn is_allowed(particle: Particle, radius: Mark) -> Bool {
  claim result == can_be_at(particle.energy, particle.momentum, radius, steps_per_m)

  (e, l, r) = (particle.energy.units, particle.momentum, i128(radius))
  without_spin = i128(e - energy_scale) * (e + energy_scale) * r + twice_unit
  spin = i128(l * l)

  // This is without_spin·r² ≥ L²·(r − 2), whose sides don't fit. It's divided by r twice, and
  // rounding the right side up each time changes no answer.
  once = spin * squared_unit - spin * twice_unit / r
  without_spin >= (once + r - 1) / r
}

// Whether the particle comes in as far as this. It may be allowed on the far side of the barrier
// too, but it can't get there. From the peak to the bottom of the well, r² ≤ L²(r − 3).
pub fn comes_in_to(particle: Particle, radius: Mark) -> Bool {
  l = particle.momentum
  is_outside_peak =
    radius >= 6 * steps_per_m or steps_per_m * radius * radius <= l * l * (radius - 3 * steps_per_m)
  is_outside_peak and is_allowed(particle, radius)
}

// The least radius that the particle comes in to. It turns between this and the next one down.
pub fn inner_mark(particle: Particle, guess: F64) -> Mark {
  proved require barrier(particle.energy, particle.momentum) != :open
  claim 3 * steps_per_m < result <= particle.launch.radius * steps_per_m
  claim comes_in_to(particle, result) and not comes_in_to(particle, result - 1)

  first_where(
    3 * steps_per_m,
    particle.launch.radius * steps_per_m,
    guess,
    r => comes_in_to(particle, r),
  )
}

// The greatest radius that the particle goes out to. It turns between this and the next one up.
pub fn outer_mark(particle: Particle, guess: F64) -> Mark {
  proved require particle.energy < escape_energy
  claim result >= particle.launch.radius * steps_per_m
  claim can_be_at(particle.energy, particle.momentum, result, steps_per_m)
  claim not can_be_at(particle.energy, particle.momentum, result + 1, steps_per_m)

  start = particle.launch.radius * steps_per_m
  first_where(start, beyond_reach, guess, r => not is_allowed(particle, r)) - 1
}

// Where a test that's false at `low` and true at `high` changes.
fn first_where(low: Mark, high: Mark, guess: F64, is_past: fn(Mark) -> Bool) -> Mark {
  proved require low < high, not is_past(low), is_past(high)
  claim low < result <= high and is_past(result) and not is_past(result - 1)

  likely = (guess * F64(steps_per_m)).ceil().to_int_clamped(low + 1, high)
  if is_past(likely) and not is_past(likely - 1) { return likely }
  low + (high - low).partition_point(offset => not is_past(low + offset))
}
