// Ways to pin a float down.

// Unlike clamp, this gives a value within the limits even for NaN.
pub fn within(value: F64, low: F64, high: F64) -> F64 {
  if value > high { high } else if value >= low { value } else { low }
}

pub spec fn is_rounded(value: F64, scale: Int, count: Int) -> Bool {
  F64(count) == (value * F64(scale)).round()
}

// The nearest whole number of parts, where `scale` of them make 1.
pub fn rounded(value: F64, scale: Int) -> Int {
  claim is_rounded(value, scale, result)

  (value * F64(scale)).round().to_int() else panic("an orbit's figure isn't finite")
}
