import math { tau }
import ../samples { launched }
import ./energy { FineEnergy }
import ./stepper

test "a family starts at the circular orbit that turns 1/√(1 − 6/r) times in a lap" {
  // For two turns that's at r = 8, where L = r/√(r − 3) and E = (r − 2)/√(r(r − 3)).
  first = circular_member(Shape { petals: 1, turns: 2 })
  expect first.momentum.is_near(8.0 / 5.0.sqrt(), 1e-14)
  expect first.energy.is_near(6.0 / 40.0.sqrt(), 1e-14)
}

// The figures are from a calculation to 60 digits.
test "a family passes through its exact orbits, and ends at E = 1" {
  shape = Shape { petals: 3, turns: 5 }
  expect member_with(shape, 3.9).energy.is_near(0.9765245135346675, 1e-14)
  last = last_member(shape, _ => true)
  expect last.energy.is_near(1.0, 1e-14) and last.momentum.is_near(4.082824014, 1e-9)
}

test "a member closes when its motion is stepped through" {
  (petals, turns) = each((1, 2), (2, 3), (1, 4), (6, 23))
  exact = member_with(Shape { petals, turns }, 3.9).energy
  energy = FineEnergy.units((exact * 1e10).round().to_int_clamped())
  [first, _, third] = stepper.fly(launched(energy, 390_000)).turns else panic("it orbits")
  expect ((third.angle - first.angle) / tau).is_near(F64(turns) / F64(petals), 1e-4)
}
