import ../samples { home_orbits }

fn counts(filter: Filter) -> (Int, Int, Int) {
  found = tally(select(home_orbits(), filter))
  (found.orbiting, found.escaping, found.falling)
}

expect tally([]) == Tally {}

test "the classes and the marks are counted" {
  expect tally(home_orbits())
    == Tally { orbiting: 2942, escaping: 1764, falling: 4434, flowers: 300, borderline: 122 }
  expect tally(home_orbits(:outward))
    == Tally { orbiting: 2941, escaping: 3751, falling: 2448, flowers: 300, borderline: 163 }
}

test "brushes on starting conditions combine, and include their ends" {
  (energy, momentum) = (Span.between(98_400, 100_800), Span.between(380_000, 420_000))
  expect counts(Filter { energy, momentum }) == (441, 151, 431)
}

test "a brush on an outcome leaves out the particles that don't have it" {
  expect counts(Filter { closest: Span.between(4000, 5000) }) == (172, 264, 0)
  expect counts(Filter { rotation: Span.between(2000, 3000) }) == (111, 0, 0)
}

test "a class can be hidden and shown again" {
  var filter = Filter {}
  filter.set_shown(:falling, false)
  filter.set_shown(:falling, false)
  expect counts(filter) == (2942, 1764, 0)
  filter.set_shown(:falling, true)
  expect filter == Filter {}
}
