// Round values to label an axis with.

// `at` runs from 0 at the start of the axis to 1 at its end.
pub data Tick { at: F64, label: Text }

// At most `most` multiples of 1, 2 or 5 times a power of ten, from `low` to `high`.
pub fn round_values(low: Int, high: Int, most: Int) -> List<Int> {
  require most >= 2

  var power = 1
  loop {
    for digit in [1, 2, 5] {
      step = digit * power
      (first, last) = (low.ceil_div(step), high.floor_div(step))
      if last - first < most {
        return List.filled_by(last - first + 1, i => (first + i) * step)
      }
    }

    power *= 10
  }
}

expect round_values(94_400, 102_400, 6) == [96_000, 98_000, 100_000, 102_000]
expect round_values(7, 7, 5) == [7] and round_values(0, 10, 3) == [0, 5, 10]
