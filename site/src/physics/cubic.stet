// Lemmas about the cubic a·x³ − 3b·x + c, which tie its discriminant to where it's negative.
// Each x is a fraction n / d, and the cubic is multiplied through by d³.

pub spec fn cubic(a: Int, b: Int, c: Int, n: Int, d: Int) -> Int {
  a * n * n * n - 3 * b * n * d * d + c * d * d * d
}

// With b ≤ 0, the cubic only rises.
pub proof fn rises(a: Int, b: Int, c: Int, start: Int, n: Int, d: Int) {
  require a >= 0, b <= 0, d > 0, start <= n
  claim cubic(a, b, c, start, d) <= cubic(a, b, c, n, d)
  claim if start < n and b < a { cubic(a, b, c, start, d) < cubic(a, b, c, n, d) }
}

// Left of zero the cubic bends downward, so it's not negative between two points where it isn't.
pub proof fn arches(a: Int, b: Int, c: Int, low: Int, n: Int, high: Int, d: Int) {
  require a >= 0, low <= n <= high <= 0
  require cubic(a, b, c, low, d) >= 0, cubic(a, b, c, high, d) >= 0
  claim cubic(a, b, c, n, d) >= 0

  spec bulge = a * (high - low) * (n - low) * (high - n) * -(low + n + high)
  mul_nonnegative(a * (high - low), n - low)
  mul_nonnegative(a * (high - low) * (n - low) * (high - n), -(low + n + high))
  prove (high - low) * cubic(a, b, c, n, d)
    == (high - n) * cubic(a, b, c, low, d) + (n - low) * cubic(a, b, c, high, d) + bulge
}

// From zero to its dip, the cubic only falls.
pub proof fn descends(a: Int, b: Int, c: Int, n: Int, end: Int, d: Int) {
  require a >= 0, 0 <= n <= end, a * end * end <= b * d * d
  claim cubic(a, b, c, n, d) >= cubic(a, b, c, end, d)

  mul_monotonic(end * end + end * n + n * n, 3 * end * end, a)
}

// Right of zero, the dip stays at or above zero if the discriminant allows.
pub proof fn dip_is_shallow(a: Int, b: Int, c: Int, n: Int, d: Int) {
  require a >= 0, b >= 0, c >= 0, n >= 0, d > 0, a * c * c >= 4 * b * b * b
  claim cubic(a, b, c, n, d) >= 0

  spec y = a * n * n * n
  spec z = c * d * d * d
  spec w = 3 * b * n * d * d
  mul_monotonic(4 * b * b * b, a * c * c, n * n * n * d * d * d * d * d * d)
  sum_beats_product(y, z, w)
}

// With room to spare in the discriminant, the dip doesn't even touch zero.
pub proof fn dip_is_clear(a: Int, b: Int, c: Int, n: Int, d: Int) {
  require a >= 0, b >= 0, c >= 0, n > 0, d > 0, a * c * c > 4 * b * b * b
  claim cubic(a, b, c, n, d) > 0

  spec y = a * n * n * n
  spec z = c * d * d * d
  spec w = 3 * b * n * d * d
  spec scale = n * n * n * d * d * d * d * d * d
  prove scale > 0
  mul_monotonic(4 * b * b * b + 1, a * c * c, scale)
  sum_beats_product(y, z, w)
}

// The arithmetic mean of y, z/2 and z/2 is at least their geometric mean.
proof fn sum_beats_product(y: Int, z: Int, w: Int) {
  require y >= 0, z >= 0, 27 * y * z * z >= 4 * w * w * w
  claim y + z >= w
  claim if 27 * y * z * z > 4 * w * w * w { y + z > w }

  spec square = (2 * y - z) * (2 * y - z)
  mul_nonnegative(square, y + 4 * z)

  // This identity is the whole argument, though the prover can find it alone.
  prove 4 * (y + z) * (y + z) * (y + z) - 27 * y * z * z == square * (y + 4 * z)
}

// If the discriminant is zero, the dip touches zero at x = c / 2b.
pub proof fn dip_touches(a: Int, b: Int, c: Int) {
  require 0 < b < a, c > 0, a * c * c == 4 * b * b * b
  claim cubic(a, b, c, c, 2 * b) == 0 and c < 4 * b
}

// A deeper dip is negative at x = c / 2b, or if that isn't positive, at x = b / a.
pub proof fn dip_is_deep(a: Int, b: Int, c: Int) {
  require 0 < b < a, c <= 0 or a * c * c < 4 * b * b * b
  claim if c <= 0 { cubic(a, b, c, b, a) < 0 } else { cubic(a, b, c, c, 2 * b) < 0 and c < 4 * b }

  // These are its two values there, written so that their signs can be seen.
  prove cubic(a, b, c, b, a) == a * b * b * (b - 3 * a) + c * a * a * a

  // The second has the sign of the discriminant.
  prove cubic(a, b, c, c, 2 * b) == c * (a * c * c - 4 * b * b * b)
}

// If a and b = a − gap both grow while c shrinks, a dip that reached zero goes below it.
pub proof fn dip_deepens(a: Int, next_a: Int, gap: Int, c: Int, next_c: Int) {
  require 0 < gap < a < next_a, 0 < next_c < c

  spec (b, next_b) = (a - gap, next_a - gap)
  claim if a * c * c <= 4 * b * b * b { next_a * next_c * next_c < 4 * next_b * next_b * next_b }

  mul_monotonic(b * b, next_b * next_b, a * next_b)
  mul_monotonic(next_a * b, a * next_b, b * b)
  mul_monotonic(next_c * next_c + 1, c * c, a * next_a)
  if a * c * c <= 4 * b * b * b { mul_monotonic(a * c * c, 4 * b * b * b, next_a) }
}
