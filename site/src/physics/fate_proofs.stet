// Proofs that each class means what it says about the effective potential. None of this runs.
import ./barrier { TrialEnergy, barrier, coefficients }
import ./cubic {
  arches, cubic, dip_deepens, dip_is_clear, dip_is_deep, dip_is_shallow, dip_touches, rises,
}
import ./energy { Energy, energy_scale, escape_energy }
import ./fate { energy_margin, fate, fate_at, is_borderline, is_borderline_at, momentum_margin }
import ./particle { Momentum, Particle, can_be_at, most_momentum, steps_per_m }

// The fraction top / bottom.
pub spec data Place { top: Int, bottom: Int }

pub spec fn reaches(particle: Particle, place: Place) -> Bool {
  can_be_at(particle.energy, particle.momentum, place.top, place.bottom)
}

// Whether the particle's energy is exactly the potential there.
pub spec fn touches(particle: Particle, place: Place) -> Bool {
  (e, l, top, bottom) = (particle.energy.units, particle.momentum, place.top, place.bottom)
  e * e * top * top * top
    == energy_scale * (top - 2 * bottom)
      * (steps_per_m * steps_per_m * top * top + l * l * bottom * bottom)
}

// The a, b and c of the particle's cubic.
pub spec fn coefficients_of(particle: Particle) -> (Int, Int, Int) {
  found = coefficients(particle.energy, particle.momentum)
  (found.a, found.b, found.c)
}

// The cubic has the sign of E² less the potential, however its fraction is scaled.
pub proof fn cubic_is_the_gap(particle: Particle, top: Int, bottom: Int, scale: Int) {
  require scale > 0

  spec terms = coefficients(particle.energy, particle.momentum)
  spec value = cubic(terms.a, terms.b, terms.c, (6 * bottom - top) * scale, top * scale)
  claim (value >= 0) == can_be_at(particle.energy, particle.momentum, top, bottom)
  claim (value == 0) == touches(particle, Place { top, bottom })

  spec (e, l) = (particle.energy.units, particle.momentum)
  spec gap = e * e * top * top * top - energy_scale * (top - 2 * bottom) * (
    steps_per_m * steps_per_m * top * top + l * l * bottom * bottom
  )
  signs_agree(value, scale, gap)
}

proof fn signs_agree(value: Int, scale: Int, gap: Int) {
  require scale > 0, value == 108 * scale * scale * scale * gap
  claim (value >= 0) == (gap >= 0) and (value == 0) == (gap == 0)
}

// Nothing stops a falling particle: it can be at every radius inside its start, and it isn't level
// with the potential anywhere inside 6 M, where the peak is.
pub proof fn falling_is_never_blocked(particle: Particle, top: Int, bottom: Int) {
  require fate(particle) == :falling, 0 < top <= particle.launch.radius * bottom
  claim can_be_at(particle.energy, particle.momentum, top, bottom)
  claim if top < 6 * bottom { not touches(particle, Place { top, bottom }) }

  only_walls_block(particle, top, bottom)
}

proof fn only_walls_block(particle: Particle, top: Int, bottom: Int) {
  require barrier(particle.energy, particle.momentum) != :wall
  require 0 < top <= particle.launch.radius * bottom
  claim can_be_at(particle.energy, particle.momentum, top, bottom)
  claim if top < 6 * bottom and touches(particle, Place { top, bottom }) { is_on_crest(particle) }

  spec (a, b, c) = coefficients_of(particle)
  spec radius: Int = particle.launch.radius
  spec (start, n, d) = ((6 - radius) * top, (6 * bottom - top) * radius, top * radius)
  cubic_is_the_gap(particle, radius, 1, top)
  cubic_is_the_gap(particle, top, bottom, radius)
  if b <= 0 {
    rises(a, b, c, start, n, d)
  } else if n <= 0 {
    arches(a, b, c, start, n, 0, d)
  } else if is_on_crest(particle) {
    dip_is_shallow(a, b, c, n, d)
  } else {
    dip_is_clear(a, b, c, n, d)
  }
}

// Nothing stops an escaping particle: it can be at every radius outside its start.
pub proof fn escaping_is_never_blocked(particle: Particle, top: Int, bottom: Int) {
  require fate(particle) == :escaping, bottom > 0, top >= particle.launch.radius * bottom
  claim can_be_at(particle.energy, particle.momentum, top, bottom)

  spec (a, b, c) = coefficients_of(particle)
  spec radius: Int = particle.launch.radius
  spec (start, n, d) = ((6 - radius) * top, (6 * bottom - top) * radius, top * radius)
  cubic_is_the_gap(particle, radius, 1, top)
  cubic_is_the_gap(particle, top, bottom, radius)
  cubic_is_the_gap(particle, 1, 0, d)
  arches(a, b, c, -d, n, start, d)
}

// A radius under the barrier's peak.
pub spec fn inside_barrier(particle: Particle) -> Place {
  (a, b, c) = coefficients_of(particle)
  if c <= 0 {
    Place { top: 6 * a, bottom: a + b }
  } else {
    Place { top: 12 * b, bottom: c + 2 * b }
  }
}

// Whether there's a radius between the horizon and the start where the particle can't be.
spec fn is_blocked_inside(particle: Particle) -> Bool {
  place = inside_barrier(particle)
  0 < 2 * place.bottom < place.top < particle.launch.radius * place.bottom
    and not reaches(particle, place)
}

spec fn is_blocked_outside(particle: Particle) -> Bool {
  not reaches(particle, Place { top: 100_000_000_000, bottom: 1 })
}

spec fn is_on_crest(particle: Particle) -> Bool {
  barrier(particle.energy, particle.momentum) == :crest
}

pub proof fn walls_block(particle: Particle) {
  require barrier(particle.energy, particle.momentum) == :wall
  claim is_blocked_inside(particle)

  spec (a, b, c) = coefficients_of(particle)
  spec place = inside_barrier(particle)
  dip_is_deep(a, b, c)
  cubic_is_the_gap(particle, place.top, place.bottom, 1)
  if c <= 0 {
    prove cubic(a, b, c, 6 * b, 6 * a) == 216 * cubic(a, b, c, b, a)
  } else {
    prove cubic(a, b, c, 6 * c, 12 * b) == 216 * cubic(a, b, c, c, 2 * b)
  }
}

// A particle is treated as a tie only if its energy is exactly the peak's: it's level with the
// potential at one radius between the horizon and 6 M, and not under it anywhere inside its start.
pub proof fn ties_are_exact(particle: Particle, top: Int, bottom: Int) {
  require is_on_crest(particle), 0 < top <= particle.launch.radius * bottom

  spec peak = inside_barrier(particle)
  claim 0 < 2 * peak.bottom < peak.top < 6 * peak.bottom and touches(particle, peak)
  claim can_be_at(particle.energy, particle.momentum, top, bottom)

  spec (a, b, c) = coefficients_of(particle)
  only_walls_block(particle, top, bottom)
  dip_touches(a, b, c)
  cubic_is_the_gap(particle, peak.top, peak.bottom, 1)
  prove cubic(a, b, c, 6 * c, 12 * b) == 216 * cubic(a, b, c, c, 2 * b)
}

// An orbiting particle is hemmed in on both sides, and one that ends up going against its heading
// has something in its way. The exception is an exact tie with the peak, which is borderline.
pub proof fn turns_are_real(particle: Particle) {
  spec (class, heading) = (fate(particle), particle.launch.heading)
  claim if class == :orbiting {
    (is_blocked_inside(particle) and is_blocked_outside(particle))
      or (is_on_crest(particle) and is_borderline(particle))
  }

  // Not even a tie is called orbiting if it's on its way out, with nothing to turn it back.
  claim if class == :orbiting and heading == :outward { is_blocked_outside(particle) }

  claim if class == :escaping and heading == :inward { is_blocked_inside(particle) }
  claim if class == :falling and heading == :outward { is_blocked_outside(particle) }

  if barrier(particle.energy, particle.momentum) == :wall { walls_block(particle) }
  more_energy_clears_more(particle.energy - energy_margin, particle.energy, particle.momentum)
  more_energy_clears_more(particle.energy, particle.energy + energy_margin, particle.momentum)
}

proof fn more_energy_clears_more(lower: TrialEnergy, higher: TrialEnergy, momentum: Momentum) {
  require lower <= higher
  claim Int(barrier(lower, momentum)) <= Int(barrier(higher, momentum))
}

proof fn more_momentum_blocks_more(energy: TrialEnergy, less: Momentum, more: Momentum) {
  require less <= more
  claim Int(barrier(energy, more)) <= Int(barrier(energy, less))

  spec (low, high) = (coefficients(energy, less), coefficients(energy, more))
  if less < more and low.b > 0 and high.c > 0 {
    dip_deepens(low.a, high.a, low.a - low.b, low.c, high.c)
  }
}

// No border goes unmarked: if a particle isn't borderline, then every one like it that differs by
// up to 0.0005, in either its energy or its angular momentum, has the same class.
pub proof fn borders_are_marked(particle: Particle, other: Particle) {
  require other.launch == particle.launch
  require other.energy == particle.energy or other.momentum == particle.momentum
  require -0.0005 <= other.energy - particle.energy <= 0.0005
  require -50 <= other.momentum - particle.momentum <= 50
  claim is_borderline(particle) or fate(other) == fate(particle)

  spec (lower, higher) = (particle.energy - energy_margin, particle.energy + energy_margin)
  more_energy_clears_more(lower, other.energy, particle.momentum)
  more_energy_clears_more(other.energy, higher, particle.momentum)

  spec (less, more) = (
    max(particle.momentum - momentum_margin, 0),
    min(particle.momentum + momentum_margin, most_momentum),
  )
  more_momentum_blocks_more(particle.energy, less, other.momentum)
  more_momentum_blocks_more(particle.energy, other.momentum, more)
  more_momentum_blocks_more(particle.energy, less, particle.momentum)
  more_momentum_blocks_more(particle.energy, particle.momentum, more)
  if other.momentum == particle.momentum {
    more_energy_clears_more(lower, particle.energy, particle.momentum)
    more_energy_clears_more(particle.energy, higher, particle.momentum)
  }
}

// Nothing else is marked: a borderline particle's class is different 0.0005 above its energy or its
// angular momentum from what it is 0.0005 below, or else the peak is exactly 0.0005 above its
// energy. The margin is written out, so that this would refuse a wider one.
pub proof fn only_borders_are_marked(particle: Particle) {
  require is_borderline(particle)

  spec (energy, momentum, heading) = (particle.energy, particle.momentum, particle.launch.heading)
  spec (less, more) = (max(momentum - 50, 0), min(momentum + 50, most_momentum))
  claim fate_at(energy - 0.0005, momentum, heading) != fate_at(energy + 0.0005, momentum, heading)
    or fate_at(energy, less, heading) != fate_at(energy, more, heading)
    or barrier(energy + 0.0005, momentum) == :crest
}

// A particle that finishes laps has the same mark whichever way it's launched.
pub proof fn marks_ignore_heading(energy: Energy, momentum: Momentum) {
  require energy < escape_energy, barrier(energy, momentum) == :wall
  claim is_borderline_at(energy, momentum, :inward) == is_borderline_at(energy, momentum, :outward)

  more_energy_clears_more(energy - energy_margin, energy, momentum)
}
