// The orbits that close exactly into one shape. They make a curve on which E and L rise together,
// from a circular orbit up to E = 1.
import ./flower { Shape }
import ./rotation { gauss_mean }

pub data Member { energy: F64, momentum: F64 }

// The modulus says how far the middle root of the cubic is from the outer one to the last, so it's
// 0 for the circular orbit. Given that, the rotation sets how far apart the roots are, and they add
// up to ½. This is none once the modulus is too great for a bound orbit.
fn member(shape: Shape, modulus: F64) -> Member? {
  turns = F64(shape.turns) / F64(shape.petals)
  spread = 0.5 / (turns * gauss_mean(1.0, (1.0 - modulus).sqrt())).powi(2)
  outer = (0.5 - spread * (1.0 + modulus)) / 3.0
  if outer <= 0.0 { return none }

  (inner, beyond) = (outer + modulus * spread, outer + spread)
  pairs = outer * inner + outer * beyond + inner * beyond
  Member {
    energy: (1.0 - 2.0 * outer * inner * beyond / pairs).sqrt(),
    momentum: (1.0 / pairs).sqrt(),
  }
}

pub fn circular_member(shape: Shape) -> Member {
  require shape.turns > shape.petals

  member(shape, 0.0) else panic("a circular orbit is bound")
}

// The last member that passes a test, which has to fail from some member on. It's the circular one
// if none does.
pub fn last_member(shape: Shape, passes: fn(Member) -> Bool) -> Member {
  var last = circular_member(shape), low = 0.0, high = 1.0
  for _ in 0..60 {
    middle = (low + high) / 2.0
    if member(shape, middle) is some(found) and passes(found) {
      (last, low) = (found, middle)
    } else {
      high = middle
    }
  }

  last
}

pub fn member_with(shape: Shape, momentum: F64) -> Member {
  last_member(shape, found => found.momentum <= momentum)
}
