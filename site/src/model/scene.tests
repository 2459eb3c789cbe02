import ../physics/energy { in_steps }

expect Scene {}.query() == "" and Scene.read("") == Scene {}
expect Scene.read("radius=5&e=7&l=x&tolerance=0&energy=1&heading=up&tab=x&&=") == Scene {}
expect Scene { filter: Filter { closest: Span.between(4000, 5250) } }.query() == "closest=4_5.25"

// A link has its own word for each tab.
expect Tab.all.map(tab => Scene { tab }.query()) == ["", "tab=list", "tab=periodic"]

// Only the chosen energy has more than five decimals.
expect Scene.read("e=0.96880000014&l=3.900004&energy=0.970004_0.98&rows=0.944004_1.024").query()
  == "e=0.9688000001&l=3.9&energy=0.97_0.98"

test "a scene reads back as it was written" (
  corners: (Conditions, Conditions),
  chosen: Conditions,
  setup: (Launch, Tolerance, Tab),
  brushes: List<(Measure, Momentum, Momentum)>,
  hidden: List<Fate>,
  switches: (Bool, Bool, Bool, Bool),
) {
  var filter = Filter { only_flowers: switches.0, only_borderline: switches.1 }
  for (measure, a, b) in brushes { filter.set_brush(measure, Span.between(a, b)) }
  for fate in hidden { filter.set_shown(fate, false) }
  (first, second) = corners
  grid = Grid.covering(
    Span.between(in_steps(first.energy), in_steps(second.energy)),
    Span.between(first.momentum, second.momentum),
  )
  scene = Scene {
    grid,
    launch: setup.0,
    tolerance: setup.1,
    filter,
    chosen,
    is_squeezed: switches.2,
    is_close_up: switches.3,
    tab: setup.2,
  }

  expect Scene.read(scene.query()) == scene
}
