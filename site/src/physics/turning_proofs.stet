// Proofs that a particle's turning points are where the potential first stops it. None of this
// runs.
import ./barrier { barrier }
import ./cubic { arches, descends }
import ./fate_proofs {
  Place, coefficients_of, cubic_is_the_gap, inside_barrier, reaches, ties_are_exact, touches,
  walls_block,
}
import ./particle { Particle, steps_per_m }
import ./turning { RadiusSteps, closest_approach, comes_in_to, farthest_reach }

// Whether a place is from `low` to `high` steps.
spec fn is_between(place: Place, low: Int, high: Int) -> Bool {
  place.bottom > 0 and low * place.bottom <= place.top * steps_per_m <= high * place.bottom
}

// Nothing stops a particle between its start and its closest approach.
pub proof fn way_in_is_clear(particle: Particle, closest: RadiusSteps, place: Place) {
  require closest_approach(particle) is some(turn) and turn.low + 1 == closest,
    is_between(place, closest, particle.launch.radius * steps_per_m)
  claim reaches(particle, place)

  spec (a, b, c) = coefficients_of(particle)
  spec (top, bottom) = (place.top, place.bottom)
  spec radius: Int = particle.launch.radius
  spec d = top * radius * closest
  spec start = (6 - radius) * top * closest
  spec n = (6 * bottom - top) * radius * closest
  spec end = (6 * steps_per_m - closest) * top * radius
  prove comes_in_to(particle, closest)
  cubic_is_the_gap(particle, radius, 1, top * closest)
  cubic_is_the_gap(particle, top, bottom, radius * closest)
  cubic_is_the_gap(particle, closest, steps_per_m, top * radius)
  if closest >= 6 * steps_per_m {
    arches(a, b, c, start, n, end, d)
  } else {
    prove a * (6 * steps_per_m - closest) * (6 * steps_per_m - closest) <= b * closest * closest
    descends(a, b, c, max(n, 0), end, d)
    if n < 0 { arches(a, b, c, start, n, 0, d) }
  }
}

// The potential is at least the particle's energy somewhere that it would have to cross, to get
// more than 0.00001 M inside its closest approach. A barrier can be thinner than that.
pub proof fn way_in_ends(particle: Particle, closest: RadiusSteps) {
  require closest_approach(particle) is some(turn) and turn.low + 1 == closest

  spec next = Place { top: closest - 1, bottom: steps_per_m }
  spec stop = if reaches(particle, next) { inside_barrier(particle) } else { next }
  claim is_between(stop, closest - 1, particle.launch.radius * steps_per_m)
  claim not reaches(particle, stop) or touches(particle, stop)

  prove barrier(particle.energy, particle.momentum) != :open
  if barrier(particle.energy, particle.momentum) == :wall {
    walls_block(particle)
  } else {
    ties_are_exact(particle, 1, 1)
  }

  if reaches(particle, next) { stop_is_outside_peak(particle, closest - 1) }
}

// The place that inside_barrier gives is at or outside the peak, and so beyond any radius inside
// it.
proof fn stop_is_outside_peak(particle: Particle, radius: Int) {
  require barrier(particle.energy, particle.momentum) != :open, 0 < radius < 6 * steps_per_m
  require steps_per_m * radius * radius
    > particle.momentum * particle.momentum * (radius - 3 * steps_per_m)

  spec place = inside_barrier(particle)
  claim radius * place.bottom <= place.top * steps_per_m

  spec (a, b, c) = coefficients_of(particle)
  if c > 0 {
    fractions_in_order(a, b, c, 2 * b, 6 * steps_per_m - radius, radius)
  }
}

// If n / d is at most √(b / a) and m / e is more, they're in that order.
proof fn fractions_in_order(a: Int, b: Int, n: Int, d: Int, m: Int, e: Int) {
  require a > 0, n >= 0, m >= 0, d > 0, e > 0, a * n * n <= b * d * d, a * m * m > b * e * e
  claim n * e <= m * d

  mul_monotonic(a * n * n, b * d * d, e * e)
  prove a * (n * e) * (n * e) < a * (m * d) * (m * d)
}

// Nothing stops a particle between its start and its farthest reach, and it can't be 0.00001 M
// beyond that.
pub proof fn way_out_is_clear(particle: Particle, farthest: RadiusSteps, place: Place) {
  require farthest_reach(particle) is some(turn) and turn.low == farthest,
    is_between(place, particle.launch.radius * steps_per_m, farthest)
  claim reaches(particle, place)
  claim not reaches(particle, Place { top: farthest + 1, bottom: steps_per_m })

  spec (a, b, c) = coefficients_of(particle)
  spec (top, bottom) = (place.top, place.bottom)
  spec radius: Int = particle.launch.radius
  spec start = (6 - radius) * top * farthest
  spec n = (6 * bottom - top) * radius * farthest
  spec end = (6 * steps_per_m - farthest) * top * radius
  cubic_is_the_gap(particle, radius, 1, top * farthest)
  cubic_is_the_gap(particle, top, bottom, radius * farthest)
  cubic_is_the_gap(particle, farthest, steps_per_m, top * radius)
  prove end <= n <= start <= 0
  arches(a, b, c, end, n, start, top * radius * farthest)
}
