// Whether the hump in the effective potential stops a particle that's moving inward.
//
// With x = 6/r − 1, the gap between E² and the potential is a positive multiple of the cubic
// a·x³ − 3b·x + c. The hump is that cubic's dip at x = √(b/a), so the sign of its discriminant
// says exactly whether the particle gets over.
import ./particle { Momentum, escape_energy, one }

// At a `crest` the energy is exactly that of the peak, which the particle nears for ever.
pub type Barrier = wall | crest | open

// This is wider than Energy, so that a particle's energy can be nudged.
pub type TrialEnergy = Int where 0 <= it <= 2 * escape_energy

pub spec data Coefficients { a: Int, b: Int, c: Int }

// They're scaled so that all three are whole numbers.
pub spec fn coefficients(energy: Int, momentum: Int) -> Coefficients {
  (a, unit) = (momentum * momentum * escape_energy, escape_energy * escape_energy)
  Coefficients { a, b: a - 12 * unit, c: 108 * energy * energy - 72 * unit - 2 * a }
}

spec fn Coefficients.excess(self) -> Int { @a * @c * @c - 4 * @b * @b * @b }

pub fn barrier(energy: TrialEnergy, momentum: Momentum) -> Barrier {
  spec cubic = coefficients(energy, momentum)
  claim (result == :wall) == (cubic.b > 0 and (cubic.c <= 0 or cubic.excess() < 0))
  claim (result == :crest) == (cubic.b > 0 and cubic.c > 0 and cubic.excess() == 0)

  // With L² under 12, the potential has no hump at all.
  if momentum * momentum <= 12 * one * one { return :open }
  if is_under_middle(energy, momentum) { return :wall }

  sign = excess(energy, momentum)
  if sign < 0 { :wall } else if sign == 0 { :crest } else { :open }
}

// Whether c ≤ 0, which puts E² no more than halfway up from the well's bottom to the peak.
fn is_under_middle(energy: TrialEnergy, momentum: Momentum) -> Bool {
  middle = 72 * one * one + 2 * momentum * momentum
  if energy % one == 0 { return 108 * (energy / one) * (energy / one) <= middle }
  108 * i128(energy) * energy <= i128(middle) * escape_energy
}

// a·c² − 4b³, which floats alone would get wrong for an energy that's next to the peak's.
pub fn real_excess(energy: TrialEnergy, momentum: Momentum) -> F64 {
  F64(excess(energy, momentum)) / 1e30
}

// The same, where 10³⁰ stands for 1. It's rounded, but never to zero.
fn excess(energy: TrialEnergy, momentum: Momentum) -> i128 {
  spec exact = coefficients(energy, momentum).excess()
  claim (result < 0) == (exact < 0) and (result == 0) == (exact == 0)

  a = momentum * momentum
  b = i128(a - 12 * one * one)
  middle = 72 * one * one + 2 * a

  // A grid's energies are whole steps. They need no product that's wider than 128 bits, which
  // would make a survey forty times as slow.
  if energy % one == 0 {
    short_c = i128(108 * (energy / one) * (energy / one) - middle)
    return short_c * short_c * a - 4 * b * b * b
  }

  c = 108 * i128(energy) * energy - i128(middle) * escape_energy
  unit = i128(escape_energy) * escape_energy
  floor = (c * a).mul_div(c, unit, :floor) else panic("it's under 2¹²⁷")
  ceiling = (c * a).mul_div(c, unit, :ceiling) else panic("it's under 2¹²⁷")
  (if floor < 4 * b * b * b { floor } else { ceiling }) - 4 * b * b * b
}
