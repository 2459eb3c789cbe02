// How one particle's energy is written and read. The grid's and the brushes' are a Measure.
import ../physics/energy { Energy, FineEnergy }
import ./decimal_text { write_decimal }

const nonzero_digits = ascii_set("123456789")

pub fn write_energy(energy: FineEnergy) -> Text { write_decimal(energy.units, 10) }

// The nearest energy to a number that someone has typed, if that's within the limits.
pub fn read_energy(text: Str) -> Energy? {
  plain = text.trim().replace(",", ".").lower_ascii()
  if plain.to_float() is none { return none }

  // A float holds 15 digits. Those after them can't change which energy is nearest, so long as
  // they're dropped and not rounded.
  (digits, exponent) = plain.cut('e')
  kept = digits.first_bytes((digits.find_in(nonzero_digits) else 0) + 15)
  number = try "{kept}e{exponent else "0"}".to_float()
  Energy.of(try FineEnergy.from_float(number, :half_up))
}
