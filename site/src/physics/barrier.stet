// Whether the hump in the effective potential stops a particle that's moving inward.
//
// With x = 6/r − 1, the gap between E² and the potential is a positive multiple of the cubic
// a·x³ − 3b·x + c. The hump is that cubic's dip at x = √(b/a), so the sign of its discriminant
// says exactly whether the particle gets over.
import ./particle { Momentum, one }

// At a `crest` the energy is exactly that of the peak, which the particle nears for ever.
pub type Barrier = wall | crest | open

// This is wider than Energy, so that a particle's energy can be nudged.
pub type TrialEnergy = Int where 0 <= it <= 2 * one

pub fn barrier(energy: TrialEnergy, momentum: Momentum) -> Barrier {
  a = momentum * momentum
  b = a - 12 * one * one
  c = 108 * energy * energy - 72 * one * one - 2 * a

  // With L² under 12, the potential has no hump at all.
  if b <= 0 { return :open }
  if c <= 0 { return :wall }

  excess = i128(a) * i128(c) * i128(c) - 4 * i128(b) * i128(b) * i128(b)
  if excess < 0 { :wall } else if excess == 0 { :crest } else { :open }
}
