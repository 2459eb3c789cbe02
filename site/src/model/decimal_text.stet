// How an exact number is written. Every energy goes through this, whichever unit it's counted in.
import ../physics/orbit { Thousandths }

// `count` has its decimal point `places` from the right. Zeros at its end are left out, unless
// it's padded to line up in a column.
pub fn write_decimal(count: Int, places: Int, is_padded: Bool = false) -> Text {
  value = F64(count) / 10.0.powi(places)
  if is_padded { value.to_fixed(places) } else { value.without_exponent() }
}

pub fn write_thousandths(count: Thousandths, is_padded: Bool = false) -> Text {
  write_decimal(count, 3, is_padded: is_padded)
}

expect write_decimal(96_480, 5) == "0.9648" and write_decimal(100_000, 5) == "1"
expect write_decimal(96_480, 5, is_padded: true) == "0.96480"
expect write_decimal(-1, 10) == "-0.0000000001"
