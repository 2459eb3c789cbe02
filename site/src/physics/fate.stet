// Each particle's class, from its heading and from what turns it around on either side.
import ./barrier { Barrier, TrialEnergy, barrier }
import ./energy { Energy, FineEnergy, escape_energy }
import ./particle { Heading, Momentum, Particle, most_momentum }

pub table Fate | label: Str {
  orbiting     | "Orbiting"
  escaping     | "Escaping"
  falling      | "Falling in"
}

// A particle has an outer turning point when its energy is under 1.
table decide(heading: Heading, inner: Barrier, turns_outside: Bool) -> Fate {
  _        | :wall or :crest | true  => :orbiting
  _        | :wall           | false => :escaping
  _        | :open           | true  => :falling
  :inward  | :crest          | false => :orbiting
  :inward  | :open           | false => :falling
  :outward | _               | false => :escaping
}

pub fn fate_at(energy: TrialEnergy, momentum: Momentum, heading: Heading) -> Fate {
  decide(heading, barrier(energy, momentum), energy < escape_energy)
}

pub fn fate(particle: Particle) -> Fate {
  fate_at(particle.energy, particle.momentum, particle.launch.heading)
}

// A particle is borderline if its energy, or its angular momentum, is this near to one that would
// change its class. Both are 0.0005.
pub const energy_margin: FineEnergy = 0.0005
pub const momentum_margin = 50

// Whether the barrier's peak is within the margin, and decides the particle's class.
pub fn is_near_peak(energy: Energy, momentum: Momentum, heading: Heading) -> Bool {
  (lower, higher) = (energy - energy_margin, energy + energy_margin)
  leaves_anyway = heading == :outward and lower >= escape_energy
  not leaves_anyway and barrier(lower, momentum) != :open and barrier(higher, momentum) != :wall
}

// Whether the escape energy is within the margin, and decides the particle's class.
pub fn is_near_escape(energy: Energy, momentum: Momentum, heading: Heading) -> Bool {
  (lower, higher) = (energy - energy_margin, energy + energy_margin)
  if not (lower < escape_energy <= higher) { return false }
  heading == :outward or barrier(lower, momentum) != :open
}

// Whether an angular momentum within the margin would change the particle's class. Such a particle
// is near the peak too, unless L is just under √12, where the barrier has yet to appear.
pub fn is_near_in_momentum(energy: Energy, momentum: Momentum, heading: Heading) -> Bool {
  fate_at(energy, max(momentum - momentum_margin, 0), heading)
    != fate_at(energy, min(momentum + momentum_margin, most_momentum), heading)
}

pub fn is_borderline_at(energy: Energy, momentum: Momentum, heading: Heading) -> Bool {
  is_near_peak(energy, momentum, heading)
    or is_near_escape(energy, momentum, heading)
    or is_near_in_momentum(energy, momentum, heading)
}

pub fn is_borderline(particle: Particle) -> Bool {
  is_borderline_at(particle.energy, particle.momentum, particle.launch.heading)
}
