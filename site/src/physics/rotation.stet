// How far round the hole an orbit goes in each lap.
import ./barrier { barrier }
import ./energy { Energy, escape_energy }
import ./particle { Momentum, Particle }
import ./roots { Roots, roots_at }

// How many times the particle goes round the hole in a lap, which is from one closest approach to
// the next. Newton's answer is always 1.
pub fn rotation_per_lap(particle: Particle) -> F64? {
  rotation_at(particle.energy, particle.momentum)
}

pub fn rotation_at(energy: Energy, momentum: Momentum) -> F64? {
  if energy >= escape_energy or barrier(energy, momentum) != :wall { return none }

  // The angle is a complete elliptic integral, which Gauss's mean gives to full precision.
  Roots { outer, inner, beyond } = try roots_at(energy, momentum)
  1.0 / gauss_mean((2.0 * (beyond - outer)).sqrt(), (2.0 * (beyond - inner)).sqrt())
}

pub fn gauss_mean(first: F64, second: F64) -> F64 {
  var a = first, b = second
  for _ in 0..8 { (a, b) = ((a + b) / 2.0, (a * b).sqrt()) }
  a
}
