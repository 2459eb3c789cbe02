test "an energy reads back as it was written" (energy: Energy) {
  expect read_energy(write_energy(energy)) == energy
}

test "an energy is written with up to ten decimals" {
  written: List<Energy> = [0.9877453993, 0.9999999999, 0.9688, 1.0, 1.0000000001]
  expect written.map(energy => write_energy(energy))
    == ["0.9877453993", "0.9999999999", "0.9688", "1", "1.0000000001"]
}

test "more decimals are rounded to the nearest, however many there are" (energy: Energy) {
  digits = "{energy.units / 10_000_000_000}.{(energy.units % 10_000_000_000).zero_pad(10)}"
  for rest in ["0", "4", "4999999999999999999999"] { expect read_energy(digits + rest) == energy }
  for rest in ["5", "5000000000000000000001", "99"] {
    expect read_energy(digits + rest) == Energy.of(energy + 0.0000000001)
  }
}

test "an energy can be typed in any way that a number can" {
  text =
    each(" 0,98774539928 ", "+.98774539928", "98774539928E-11", "0.0000000000000098774539928e14")
  expect read_energy(text) == 0.9877453993
}

test "what isn't a number within the limits is refused" {
  text = each("", "lots", "e", "-0.9", "0.79999999994", "1e99", "0.9877453992800000000x", "1e")
  expect read_energy(text) is none
}
