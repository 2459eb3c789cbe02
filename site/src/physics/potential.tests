import ../samples { launched, spread }
import ./energy { Energy, from_steps }
import ./particle { Launch, Momentum }
import ./stepper

fn is_about(found: F64?, expected: F64, tolerance: F64 = 1e-9) -> Bool {
  found is some(value) and value.is_near(expected, tolerance)
}

expect is_about(peak_radius(4.0), 4.0) and is_about(level(4.0, 4.0), 1.0)
expect peak_radius(3.46) is none

// With E = 1, the cubic is u·(2L²u² − L²u + 2), and for L = 5 its roots are 0, 0.1 and 0.4.
expect is_about(closest_approach(launched(1.0, 500_000)), 10.0)

// Thrown straight up, a particle stops where 1 − 2/r = E².
expect is_about(farthest_reach(launched(0.96, 0, heading: :outward)), 2.0 / 0.0784)

test "the turning points and the rotation are those of the stepped motion" {
  launch = Launch { radius: each(6, 12, 40), heading: each(:inward, :outward) }
  for particle in spread(launch) {
    turns = stepper.fly(particle).turns
    reported = turning_points(particle)
    expect reported.size == min(turns.size, 2)
    for turn in turns {
      expect reported.any(radius => radius.is_near(turn.radius, 1e-6 * radius))
    }

    if turns is [first, _, third] {
      expect is_about(rotation_per_lap(particle), (third.angle - first.angle) / tau, 1e-4)
    } else {
      expect rotation_per_lap(particle) is none
    }
  }
}

test "a particle at the crest nears r = 4 and never finishes a lap" {
  expect is_about(closest_approach(launched(1.0, 400_000)), 4.0, 1e-6)
  expect rotation_per_lap(launched(1.0, 400_000)) is none
}

test "a wide, round orbit advances by nearly 1/√(1 − 6/r)" {
  // The circular orbit at r = 39 has L = 6.5 and E = 0.987457….
  expect is_about(rotation_per_lap(launched(0.98746, 650_000, radius: 39)), 1.087115, 1e-5)
}

test "each turning point is on the potential, on its own side of the start" (
  energy: Energy,
  momentum: Momentum,
  launch: Launch,
) {
  particle = Particle.launched(energy, momentum, launch) else return
  if closest_approach(particle) is some(radius) {
    expect 3.0 < radius <= F64(launch.radius) + 1e-12
    expect is_about(level(real(momentum), radius), real_energy(energy))
  }

  if farthest_reach(particle) is some(radius) {
    expect radius >= F64(launch.radius) - 1e-12
    expect is_about(level(real(momentum), radius), real_energy(energy))
  }
}

test "the rotation stays finite, and grows, all the way up to the peak" {
  for momentum in 350_000..400_000 by 101 {
    peak = level(real(momentum), peak_radius(real(momentum)) else panic("it has a peak"))
    under = (peak * 1e5).floor().to_int_clamped(80_002, 140_000)
    [lower, higher] = [under - 1, under].filter_map(
      energy => rotation_per_lap(launched(from_steps(energy), momentum, radius: 6))
    ) else panic("both orbit")
    expect 2.0 < lower < higher < 40.0
  }
}
