import ../physics/fate { Fate }
import ../samples { home_orbits, launched }

test "there's one flower for each shape, simplest first" {
  shapes = clearest_flowers(home_orbits()).filter_map(orbit => orbit.flower?.shape)
  expect shapes.map(shape => "{shape.turns}/{shape.petals}").join(" ")
    == "2/1 3/2 5/2 4/3 5/3 7/3 5/4 7/4 9/4 11/4 7/5 8/5 9/5 11/5 12/5 14/5 11/6 13/6"
}

test "a sample shares its places between the classes" {
  orbits = home_orbits()
  picked = sample(orbits, 12)
  expect Fate.all.map(fate => picked.count(orbit => orbit.fate == fate)) == [4, 4, 4]
  expect picked[0].from_peak == 0 and picked[3].from_peak > 10_000

  few = orbits.filter(orbit => orbit.fate == :escaping)[..1] + orbits[..50]
  expect sample(few, 12).count(orbit => orbit.fate == :falling) == 11
}

test "a sample of a small selection has no orbit twice" {
  orbits = home_orbits()
  for size in 0..30 {
    picked = sample(orbits[5000..5000 + size], 12)
    expect Set.of(picked.map(orbit => orbit.id())).size == min(size, 12) == picked.size
  }
}

test "of two flowers of one shape, the one that closes well and isn't a ring is picked" {
  // These miss by 0.6° and 0.1°, and reach 1.7 and 3.8 times as far as they come near.
  (ring, open) = (Orbit(launched(0.9568, 373_750), 5), Orbit(launched(0.9688, 383_750), 5))
  expect clearest_flowers([ring, open]) == [open] and clearest_flowers([open, ring]) == [open]
}

test "the shelves have twelve shapes until all are asked for, and no orbit twice" {
  flowers = home_orbits().filter(orbit => orbit.flower is not none)
  for (shows_every_shape, size) in [(false, 12), (true, 18)] {
    picks = shelves(flowers, shows_every_shape)
    expect (picks.flowers.size, picks.others.size, picks.shapes) == (size, 12, 18)
    expect Set.of((picks.flowers + picks.others).map(orbit => orbit.id())).size == size + 12
  }
}
