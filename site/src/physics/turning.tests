import ../samples { launched }
import ./energy { Energy }
import ./particle { Launch, Momentum }
import ./potential { closest_mark, farthest_mark }

// With E = 1 and L = 5 the particle turns at exactly 10 M, and with L = 4 it nears exactly 4 M.
expect closest_mark(launched(1.0, 500_000)) == 1_000_000
expect closest_mark(launched(1.0, 400_000)) == 400_000

// Thrown straight up, it stops at 2 / (1 − E²). The last is as far as any particle turns.
expect farthest_mark(launched(0.96, 0, heading: :outward)) == 2_551_020
expect farthest_mark(launched(0.99999, 0, heading: :outward)) == 10_000_050_000
expect farthest_mark(launched(0.9999999999, 0, heading: :outward)) == 1_000_000_000_050_000

test "a bad guess gives the same turning points" (
  energy: Energy,
  momentum: Momentum,
  launch: Launch,
  guess: F64,
) {
  particle = Particle.launched(energy, momentum, launch) else return
  if closest_mark(particle) is some(mark) { expect inner_mark(particle, guess) == mark }
  if farthest_mark(particle) is some(mark) { expect outer_mark(particle, guess) == mark }
}

test "a guess at the far side of the barrier isn't taken for the turning point" {
  // That's the root at 2.5 M.
  expect inner_mark(launched(1.0, 500_000), each(2.499_985, 2.499_995, 2.500_005)) == 1_000_000
}

test "the search for a near turning point doesn't overflow far beyond it" {
  expect outer_mark(launched(0.8165, 0, radius: 6, heading: :outward), 0.0) == 600_010
}
