// The four quantities that can be brushed.
import ../physics/energy { in_steps }
import ../physics/orbit { Orbit }
import ./decimal_text { write_decimal }

// A measure's values are whole numbers, with the decimal point `places` from the right.
pub table Measure | label: Str         | unit: Str | places: Int | hint: Str {
  energy          | "Energy"           | ""        | 5           | "escape takes 1 or more"
  momentum        | "Angular momentum" | " M"      | 5           | "in M"
  closest         | "Closest approach" | " M"      | 3           | "in M, if it turns back"
  rotation        | "Rotation per lap" | " turns"  | 3           | "in turns, if it orbits"
}

pub fn Measure.read(self, orbit: Orbit) -> Int? {
  match self {
    :energy => in_steps(orbit.particle.energy)
    :momentum => orbit.particle.momentum
    :closest => orbit.closest
    :rotation => orbit.rotation
  }
}

pub fn Measure.number(self, value: Int) -> Text { write_decimal(value, @places) }

pub fn Measure.padded(self, value: Int) -> Text { write_decimal(value, @places, is_padded: true) }

pub fn Measure.with_unit(self, value: Int) -> Text { "{@number(value)}{@unit}" }

// The nearest value to a number that someone has typed.
pub fn Measure.parse(self, text: Str) -> Int? {
  (try text.trim().replace(",", ".").to_float() * 10.0.powi(@places)).round().to_int()
}

expect Measure.energy.parse(" 0,9448") == 94_480 and Measure.energy.parse("1e99") is none
expect Measure.energy.number(94_480) == "0.9448" and Measure.energy.number(100_000) == "1"
expect Measure.closest.with_unit(4_507) == "4.507 M"
