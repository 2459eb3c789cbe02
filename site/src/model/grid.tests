import ../physics/energy { in_steps }
import ../physics/particle { Momentum }

expect home.energies == Ruler { first: 94_400, step: 80, count: 101 }
expect home.momenta == Ruler { first: 330_000, step: 1250, count: 121 }
expect home.zoomed_out().energies == Ruler { first: 90_400, step: 160, count: 101 }

test "a grid covers what was asked for, and stays within the limits" (
  energies: (Energy, Energy),
  momenta: (Momentum, Momentum),
) {
  (first, second) = (in_steps(energies.0), in_steps(energies.1))
  grid = Grid.covering(Span.between(first, second), Span.between(momenta.0, momenta.1))
  (tall, wide) = (grid.energies.span(), grid.momenta.span())
  expect tall.has(first) and tall.has(second)
  expect wide.has(momenta.0) and wide.has(momenta.1)
  expect all_energies.has(tall.low) and all_energies.has(tall.high)
  expect all_momenta.has(wide.low) and all_momenta.has(wide.high)
  expect Grid.covering(tall, wide) == grid
}

test "zooming out ends at the limits" {
  var grid = Grid.covering(Span.between(100_000, 100_000), Span.between(400_000, 400_000))
  expect grid.energies.step == 1 and grid.momenta.step == 1
  for _ in 0..20 { grid = grid.zoomed_out() }
  expect grid.energies.span() == all_energies and grid.momenta.span() == all_momenta
}
