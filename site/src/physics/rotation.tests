import math { tau }
import ../samples { is_about, launched, spread, under_peak }
import ./energy { energy_step }
import ./particle { Launch }
import ./stepper

test "the rotation is that of the stepped motion" {
  launch = Launch { radius: each(6, 12, 40), heading: each(:inward, :outward) }
  for particle in spread(launch) {
    if stepper.fly(particle).turns is [first, _, third] {
      expect is_about(rotation_per_lap(particle), (third.angle - first.angle) / tau, 1e-4)
    } else {
      expect rotation_per_lap(particle) is none
    }
  }
}

test "a particle at the crest never finishes a lap" {
  expect rotation_per_lap(launched(1.0, 400_000)) is none
}

test "a wide, round orbit advances by nearly 1/√(1 − 6/r)" {
  // The circular orbit at r = 39 has L = 6.5 and E = 0.987457….
  expect is_about(rotation_per_lap(launched(0.98746, 650_000, radius: 39)), 1.087115, 1e-5)
}

test "the rotation stays finite, and grows, all the way up to the peak" {
  for momentum in 350_000..400_000 by 101 {
    under = under_peak(momentum)
    [lower, higher] = [under - energy_step, under].filter_map(
      energy => rotation_per_lap(launched(energy, momentum, radius: 6))
    ) else panic("both orbit")
    expect 2.0 < lower < higher < 40.0
  }
}
