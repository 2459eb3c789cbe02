import ../samples { is_about, launched, spread }
import ./energy { Energy, real_energy }
import ./particle { Launch, Momentum }
import ./potential { level }
import ./stepper

// With E = 1 and L = 5 the particle turns at exactly 10 M, and with L = 4 it nears exactly 4 M.
expect closest_approach(launched(1.0, 500_000))?.low == 999_999
expect closest_approach(launched(1.0, 400_000))?.low == 399_999

// Thrown straight up, it stops at 2 / (1 − E²). The last is as far as any particle turns.
expect farthest_reach(launched(0.96, 0, heading: :outward))?.low == 2_551_020
expect farthest_reach(launched(0.99999, 0, heading: :outward))?.low == 10_000_050_000
expect farthest_reach(launched(0.9999999999, 0, heading: :outward))?.low == 1_000_000_000_050_000

test "a bad guess gives the same turning points" (
  energy: Energy,
  momentum: Momentum,
  launch: Launch,
  guess: F64,
) {
  particle = Particle.launched(energy, momentum, launch) else return
  if closest_approach(particle) is some(found) {
    expect innermost_step(particle, guess) == found.low + 1
  }

  if farthest_reach(particle) is some(found) { expect outermost_step(particle, guess) == found.low }
}

test "a guess at the far side of the barrier isn't taken for the turning point" {
  // That's the root at 2.5 M.
  expect innermost_step(launched(1.0, 500_000), each(2.499_985, 2.499_995, 2.500_005)) == 1_000_000
}

test "the search for a near turning point doesn't overflow far beyond it" {
  expect outermost_step(launched(0.8165, 0, radius: 6, heading: :outward), 0.0) == 600_010
}

// With E = 1, the cubic is u·(2L²u² − L²u + 2), and for L = 5 its roots are 0, 0.1 and 0.4.
expect is_about(closest_approach(launched(1.0, 500_000))?.radius, 10.0)

// Thrown straight up, a particle stops where 1 − 2/r = E².
expect is_about(farthest_reach(launched(0.96, 0, heading: :outward))?.radius, 2.0 / 0.0784)

test "the turning points are those of the stepped motion" {
  launch = Launch { radius: each(6, 12, 40), heading: each(:inward, :outward) }
  for particle in spread(launch) {
    turns = stepper.fly(particle).turns
    reported = turning_radii(particle)
    expect reported.size == min(turns.size, 2)
    for turn in turns {
      expect reported.any(radius => radius.is_near(turn.radius, 1e-6 * radius))
    }
  }
}

test "a particle at the crest nears r = 4" {
  expect is_about(closest_approach(launched(1.0, 400_000))?.radius, 4.0, 1e-6)
}

test "each turning point is on the potential, on its own side of the start" (
  energy: Energy,
  momentum: Momentum,
  launch: Launch,
) {
  particle = Particle.launched(energy, momentum, launch) else return
  if closest_approach(particle)?.radius is some(radius) {
    expect 3.0 < radius <= F64(launch.radius) + 1e-12
    expect is_about(level(real(momentum), radius), real_energy(energy))
  }

  if farthest_reach(particle)?.radius is some(radius) {
    expect radius >= F64(launch.radius) - 1e-12
    expect is_about(level(real(momentum), radius), real_energy(energy))
  }
}
