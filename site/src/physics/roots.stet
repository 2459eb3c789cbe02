// Where E² equals the potential, in floats. This uses the depth u = 1/r, in which the gap between
// the two is a cubic.
import math { tau }
import ./barrier { barrier, real_coefficients, real_excess }
import ./energy { Energy, escape_energy, real_energy }
import ./particle { Momentum, Particle, real }

// The depths at which E² equals the potential: the outer turning point, which isn't positive if the
// particle has the energy to leave, the inner one, and the far side of the barrier.
pub data Roots { outer: F64, inner: F64, beyond: F64 }

// This is none for a particle that clears the barrier, whose cubic has only one real root.
pub fn roots_at(energy: Energy, momentum: Momentum) -> Roots? {
  if barrier(energy, momentum) == :open { return none }

  (a, b, c) = real_coefficients(energy, momentum)
  dip = (b / a).sqrt()

  // Two roots can be so close that only the exact discriminant tells them apart.
  angle = real_excess(energy, momentum).abs().sqrt().atan2(-c * a.sqrt())
  [beyond, inner] = [0.0, tau].map(turn => (1.0 + 2.0 * dip * ((angle - turn) / 3.0).cos()) / 6.0)
    else panic("there are two")

  // The third can be as small as 1e-10, so it's taken from the product of all three.
  Roots { outer: binding(energy) / (2.0 * a * inner * beyond), inner, beyond: max(beyond, inner) }
}

// A particle that starts at a turning point mustn't be rounded to the wrong side of it.
pub fn roots(particle: Particle) -> Roots? {
  found = try roots_at(particle.energy, particle.momentum)
  start = start_depth(particle)
  Roots { ..found, outer: min(found.outer, start), inner: max(found.inner, start) }
}

// 1 − E², with all of its digits even when E is next to 1.
fn binding(energy: Energy) -> F64 {
  real_energy(escape_energy - energy) * real_energy(escape_energy + energy)
}

// The one real root of a particle that clears the barrier.
pub fn lone_root(particle: Particle) -> F64 {
  (bound, l) = (binding(particle.energy), real(particle.momentum))
  var forbidden = -1.0, allowed = start_depth(particle)
  for _ in 0..64 {
    u = (forbidden + allowed) / 2.0
    if 2.0 * u - (1.0 - 2.0 * u) * l * l * u * u >= bound { allowed = u } else { forbidden = u }
  }

  allowed
}

pub fn start_depth(particle: Particle) -> F64 { 1.0 / F64(particle.launch.radius) }
