// Whether the hump in the effective potential stops a particle that's moving inward.
//
// With x = 6/r − 1, the gap between E² and the potential is a positive multiple of the cubic
// a·x³ − 3b·x + c. The hump is that cubic's dip at x = √(b/a), so the sign of its discriminant
// says exactly whether the particle gets over.
import ./energy { FineEnergy, energy_scale, real_energy }
import ./particle { Momentum, real, steps_per_m }

// At a `crest` the energy is exactly that of the peak, which the particle nears for ever.
pub type Barrier = wall | crest | open

// This is wider than Energy, so that a particle's energy can be nudged.
pub type TrialEnergy = FineEnergy where 0 <= it <= 2

pub spec data Coefficients { a: Int, b: Int, c: Int }

// They're scaled so that all three are whole numbers.
pub spec fn coefficients(energy: FineEnergy, momentum: Int) -> Coefficients {
  (a, unit) = (momentum * momentum * energy_scale, energy_scale * energy_scale)
  Coefficients { a, b: a - 12 * unit, c: 108 * energy.units * energy.units - 72 * unit - 2 * a }
}

spec fn Coefficients.excess(self) -> Int { @a * @c * @c - 4 * @b * @b * @b }

pub fn barrier(energy: TrialEnergy, momentum: Momentum) -> Barrier {
  spec cubic = coefficients(energy, momentum)
  claim (result == :wall) == (cubic.b > 0 and (cubic.c <= 0 or cubic.excess() < 0))
  claim (result == :crest) == (cubic.b > 0 and cubic.c > 0 and cubic.excess() == 0)

  // With L² under 12, the potential has no hump at all.
  if momentum * momentum <= 12 * steps_per_m * steps_per_m { return :open }
  (high, low) = split_c(energy, momentum)
  if high < 0 or (high == 0 and low == 0) { return :wall }

  sign = excess(energy, momentum)
  if sign < 0 { :wall } else if sign == 0 { :crest } else { :open }
}

// The square of c doesn't fit in 128 bits, so c is kept as two digits in this base.
const base = root_of_base * root_of_base
const root_of_base = 100_000

fn split_c(energy: TrialEnergy, momentum: Momentum) -> (Int, Int) {
  claim result.0 * base + result.1 == coefficients(energy, momentum).c and 0 <= result.1 < base

  upper = energy.units / root_of_base
  lower = energy.units - upper * root_of_base
  high = 108 * upper * upper - 72 * base - 2 * momentum * momentum
  if lower == 0 { return (high, 0) }

  rest = 108 * lower * (2 * upper * root_of_base + lower)
  (high + rest / base, rest % base)
}

// The cubic's a, b and c in floats, with no scaling.
pub fn real_coefficients(energy: TrialEnergy, momentum: Momentum) -> (F64, F64, F64) {
  (e, a) = (real_energy(energy), real(momentum).powi(2))
  (a, a - 12.0, 108.0 * e * e - 72.0 - 2.0 * a)
}

// a·c² − 4b³. Floats are far quicker, but they'd lose all of a value that's next to zero.
pub fn real_excess(energy: TrialEnergy, momentum: Momentum) -> F64 {
  (a, b, c) = real_coefficients(energy, momentum)
  estimate = a * c.powi(2) - 4.0 * b.powi(3)
  if estimate.abs() > 0.01 { estimate } else { F64(excess(energy, momentum)) / 1e30 }
}

// The same, where 10³⁰ stands for 1. It's rounded, but never to zero.
fn excess(energy: TrialEnergy, momentum: Momentum) -> i128 {
  spec exact = coefficients(energy, momentum).excess()
  claim (result < 0) == (exact < 0) and (result == 0) == (exact == 0)

  a = momentum * momentum
  b = i128(a - 12 * steps_per_m * steps_per_m)
  (high, low) = split_c(energy, momentum)
  leading = i128(a) * high * high - 4 * b * b * b

  // None of a grid's energies has a low digit, so a survey skips the rest.
  if low == 0 { return leading }

  last = i128(a) * low * low
  middle = i128(a) * 2 * high * low + last / base
  floor = leading + middle.floor_div(base)
  if floor == 0 and (middle % base != 0 or last % base != 0) { 1 } else { floor }
}
