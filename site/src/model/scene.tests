expect Scene {}.query() == "" and Scene.read("") == Scene {}
expect Scene.read("radius=5&e=7&l=x&tolerance=0&energy=1&heading=up&&=") == Scene {}
expect Scene { filter: Filter { closest: Span.between(4000, 5250) } }.query() == "closest=4_5.25"

test "a scene reads back as it was written" (
  corners: ((Energy, Momentum), (Energy, Momentum)),
  chosen: (Energy, Momentum),
  setup: (Launch, Tolerance),
  brushes: List<(Measure, Momentum, Momentum)>,
  hidden: List<Fate>,
  switches: (Bool, Bool, Bool),
) {
  var filter = Filter { only_flowers: switches.0, only_borderline: switches.1 }
  for (measure, a, b) in brushes { filter.set_brush(measure, Span.between(a, b)) }
  for fate in hidden { filter.set_shown(fate, false) }
  (first, second) = corners
  grid = Grid.covering(Span.between(first.0, second.0), Span.between(first.1, second.1))
  scene = Scene {
    grid,
    launch: setup.0,
    tolerance: setup.1,
    filter,
    chosen,
    is_squeezed: switches.2,
  }

  expect Scene.read(scene.query()) == scene
}
