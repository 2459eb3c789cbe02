// Turning points in whole numbers, so that they can be proved to be the potential's.
//
// A radius is in hundred-thousandths of M here. Each search takes a guess in M, which can only make
// it quicker. turning_proofs.stet says what the answers mean.
import ./barrier { barrier }
import ./energy { energy_scale, escape_energy }
import ./particle { Particle, can_be_at, steps_per_m }

// No particle with E < 1 gets this far out.
const beyond_reach = 10_000_000_001 * steps_per_m

// What 1 comes to in E², and 2 M in E²·r.
const squared_unit = i128(energy_scale) * energy_scale
const twice_unit = 2 * steps_per_m * squared_unit

pub type Mark = Int where 2 * steps_per_m <= it <= beyond_reach

fn is_allowed(particle: Particle, radius: Mark) -> Bool {
  claim result == can_be_at(particle.energy, particle.momentum, radius, steps_per_m)

  (e, l, r) = (particle.energy.units, particle.momentum, i128(radius))
  without_spin = i128(e - energy_scale) * (e + energy_scale) * r + twice_unit
  spin = i128(l * l)

  // This is without_spin·r² ≥ L²·(r − 2), whose sides don't fit. It's divided by r twice, and
  // rounding the right side up each time changes no answer.
  once = spin * squared_unit - spin * twice_unit / r
  without_spin >= (once + r - 1) / r
}

// Whether the particle comes in as far as this. It may be allowed on the far side of the barrier
// too, but it can't get there. From the peak to the bottom of the well, r² ≤ L²(r − 3).
pub fn comes_in_to(particle: Particle, radius: Mark) -> Bool {
  l = particle.momentum
  is_outside_peak =
    radius >= 6 * steps_per_m or steps_per_m * radius * radius <= l * l * (radius - 3 * steps_per_m)
  is_outside_peak and is_allowed(particle, radius)
}

// The least radius that the particle comes in to. It turns between this and the next one down.
pub fn inner_mark(particle: Particle, guess: F64) -> Mark {
  proved require barrier(particle.energy, particle.momentum) != :open
  claim 3 * steps_per_m < result <= particle.launch.radius * steps_per_m
  claim comes_in_to(particle, result) and not comes_in_to(particle, result - 1)

  first_where(
    3 * steps_per_m,
    particle.launch.radius * steps_per_m,
    guess,
    r => comes_in_to(particle, r),
  )
}

// The greatest radius that the particle goes out to. It turns between this and the next one up.
pub fn outer_mark(particle: Particle, guess: F64) -> Mark {
  proved require particle.energy < escape_energy
  claim result >= particle.launch.radius * steps_per_m
  claim can_be_at(particle.energy, particle.momentum, result, steps_per_m)
  claim not can_be_at(particle.energy, particle.momentum, result + 1, steps_per_m)

  start = particle.launch.radius * steps_per_m
  first_where(start, beyond_reach, guess, r => not is_allowed(particle, r)) - 1
}

// Where a test that's false at `low` and true at `high` changes.
fn first_where(low: Mark, high: Mark, guess: F64, is_past: fn(Mark) -> Bool) -> Mark {
  proved require low < high, not is_past(low), is_past(high)
  claim low < result <= high and is_past(result) and not is_past(result - 1)

  likely = (guess * F64(steps_per_m)).ceil().to_int_clamped(low + 1, high)
  if is_past(likely) and not is_past(likely - 1) { return likely }
  low + (high - low).partition_point(offset => not is_past(low + offset))
}
