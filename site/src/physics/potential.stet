// The effective potential in floats, and its peak.
import ./energy { real_energy }
import ./particle { Particle, real }

pub const horizon = 2.0

// The least energy with which a particle can be at this radius.
pub fn level(momentum: F64, radius: F64) -> F64 {
  ((1.0 - horizon / radius) * (1.0 + (momentum / radius).powi(2))).sqrt()
}

// The radius of the barrier's peak, where the unstable circular orbit is.
pub fn peak_radius(momentum: F64) -> F64? {
  if momentum * momentum < 12.0 { return none }
  6.0 / (1.0 + (1.0 - 12.0 / (momentum * momentum)).sqrt())
}

// How far the energy is from that of the barrier's peak, on either side. With no barrier, it's
// measured from the potential at r = 6, where the peak was when it vanished.
pub fn energy_from_peak(particle: Particle) -> F64 {
  momentum = real(particle.momentum)
  (real_energy(particle.energy) - level(momentum, peak_radius(momentum) else 6.0)).abs()
}
