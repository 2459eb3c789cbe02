// The effective potential in floats, and the turning points that it sets.
//
// Much of this uses the depth u = 1/r, in which E² less the potential is a cubic. Whether a turning
// point exists, and where it is to within 0.00001 M, are settled exactly. Floats add the last
// digits.
import math { tau }
import ./barrier { barrier, real_excess }
import ./energy { Energy, escape_energy, real_energy }
import ./fate { fate }
import ./particle { Momentum, Particle, real }
import ./turning { Mark, inner_mark, outer_mark }

pub const horizon = 2.0

// The least energy with which a particle can be at this radius.
pub fn level(momentum: F64, radius: F64) -> F64 {
  ((1.0 - horizon / radius) * (1.0 + (momentum / radius).powi(2))).sqrt()
}

// The radius of the barrier's peak, where the unstable circular orbit is.
pub fn peak_radius(momentum: F64) -> F64? {
  if momentum * momentum < 12.0 { return none }
  6.0 / (1.0 + (1.0 - 12.0 / (momentum * momentum)).sqrt())
}

// How far the energy is from that of the barrier's peak, on either side. With no barrier, it's
// measured from the potential at r = 6, where the peak was when it vanished.
pub fn energy_from_peak(particle: Particle) -> F64 {
  momentum = real(particle.momentum)
  (real_energy(particle.energy) - level(momentum, peak_radius(momentum) else 6.0)).abs()
}

// The depths at which E² equals the potential: the outer turning point, which isn't positive if the
// particle has the energy to leave, the inner one, and the far side of the barrier.
pub data Roots { outer: F64, inner: F64, beyond: F64 }

// This is none for a particle that clears the barrier, whose cubic has only one real root.
pub fn roots_at(energy: Energy, momentum: Momentum) -> Roots? {
  if barrier(energy, momentum) == :open { return none }

  (e, a) = (real_energy(energy), real(momentum).powi(2))
  (b, c) = (a - 12.0, 108.0 * e * e - 72.0 - 2.0 * a)
  dip = (b / a).sqrt()

  // Two roots can be so close that only the exact discriminant tells them apart.
  angle = real_excess(energy, momentum).abs().sqrt().atan2(-c * a.sqrt())
  [beyond, inner] = [0.0, tau].map(turn => (1.0 + 2.0 * dip * ((angle - turn) / 3.0).cos()) / 6.0)
    else panic("there are two")

  // The third can be as small as 1e-10, so it's taken from the product of all three.
  Roots { outer: binding(energy) / (2.0 * a * inner * beyond), inner, beyond: max(beyond, inner) }
}

// A particle that starts at a turning point mustn't be rounded to the wrong side of it.
pub fn roots(particle: Particle) -> Roots? {
  found = try roots_at(particle.energy, particle.momentum)
  start = start_depth(particle)
  Roots { ..found, outer: min(found.outer, start), inner: max(found.inner, start) }
}

// 1 − E², with all of its digits even when E is next to 1.
fn binding(energy: Energy) -> F64 {
  real_energy(escape_energy - energy) * real_energy(escape_energy + energy)
}

// The one real root of a particle that clears the barrier.
pub fn lone_root(particle: Particle) -> F64 {
  (bound, l) = (binding(particle.energy), real(particle.momentum))
  var forbidden = -1.0, allowed = start_depth(particle)
  for _ in 0..64 {
    u = (forbidden + allowed) / 2.0
    if 2.0 * u - (1.0 - 2.0 * u) * l * l * u * u >= bound { allowed = u } else { forbidden = u }
  }

  allowed
}

pub fn start_depth(particle: Particle) -> F64 { 1.0 / F64(particle.launch.radius) }

// Where the particle stops coming in, if it ever does, in hundred-thousandths and rounded up. One
// that's launched outward and escapes never comes in.
pub fn closest_mark(particle: Particle) -> Mark? {
  claim (result is not none) == match fate(particle) {
    :orbiting => true
    :escaping => particle.launch.heading == :inward
    :falling => false
  }

  inner_mark(particle, try closest_estimate(particle))
}

fn closest_estimate(particle: Particle) -> F64? {
  if particle.launch.heading == :outward and fate(particle) == :escaping { return none }
  1.0 / (try roots(particle)).inner
}

// Where the particle stops going out, if it ever does, in hundred-thousandths and rounded down.
pub fn farthest_mark(particle: Particle) -> Mark? {
  claim (result is not none) == match fate(particle) {
    :orbiting => particle.energy < escape_energy
    :escaping => false
    :falling => particle.launch.heading == :outward
  }

  outer_mark(particle, try farthest_estimate(particle))
}

fn farthest_estimate(particle: Particle) -> F64? {
  if particle.energy >= escape_energy { return none }
  if roots(particle) is some(found) { return 1.0 / found.outer }
  if particle.launch.heading == :inward { return none }
  1.0 / lone_root(particle)
}

pub fn closest_approach(particle: Particle) -> F64? {
  claim if fate(particle) == :orbiting { result is not none }
  claim if fate(particle) == :falling { result is none }
  claim match closest_mark(particle) {
    some(mark) => result is some(radius) and real(mark - 1) <= radius <= real(mark)
    none => result is none
  }

  estimate = try closest_estimate(particle)
  within_step(estimate, inner_mark(particle, estimate) - 1)
}

pub fn farthest_reach(particle: Particle) -> F64? {
  claim if fate(particle) == :orbiting and particle.energy < escape_energy { result is not none }
  claim if fate(particle) == :escaping { result is none }
  claim match farthest_mark(particle) {
    some(mark) => result is some(radius) and real(mark) <= radius <= real(mark + 1)
    none => result is none
  }

  estimate = try farthest_estimate(particle)
  within_step(estimate, outer_mark(particle, estimate))
}

// Holds an estimate to the step of 0.00001 M that starts at `mark`.
fn within_step(estimate: F64, mark: Mark) -> F64 {
  claim real(mark) <= result <= real(mark + 1)

  within(estimate, real(mark), real(mark + 1))
}

// Unlike clamp, this gives a radius within the limits even for NaN.
pub fn within(radius: F64, inner: F64, outer: F64) -> F64 {
  if radius > outer { outer } else if radius >= inner { radius } else { inner }
}

pub fn turning_points(particle: Particle) -> List<F64> {
  [closest_approach(particle), farthest_reach(particle)].filter_map(radius => radius)
}

// How many times the particle goes round the hole in a lap, which is from one closest approach to
// the next. Newton's answer is always 1.
pub fn rotation_per_lap(particle: Particle) -> F64? {
  rotation_at(particle.energy, particle.momentum)
}

pub fn rotation_at(energy: Energy, momentum: Momentum) -> F64? {
  if energy >= escape_energy or barrier(energy, momentum) != :wall { return none }

  // The angle is a complete elliptic integral, which Gauss's mean gives to full precision.
  Roots { outer, inner, beyond } = try roots_at(energy, momentum)
  1.0 / gauss_mean((2.0 * (beyond - outer)).sqrt(), (2.0 * (beyond - inner)).sqrt())
}

pub fn gauss_mean(first: F64, second: F64) -> F64 {
  var a = first, b = second
  for _ in 0..8 { (a, b) = ((a + b) / 2.0, (a * b).sqrt()) }
  a
}
