import ../physics/orbit { Orbit }
import ../physics/particle { Launch, Particle }
import ./energy_text { read_energy, write_energy }

// These figures, and the energies below, are from a calculation to 60 digits that searched on E.
test "there are 36 shapes, each with the least and the greatest L at which it exists" {
  expected: List<(Int, Int, Int, Int)> = [
    (1, 2, 357_771, 401_799), (1, 3, 348_569, 400_020), (1, 4, 347_089, 400_000),
    (2, 3, 386_703, 418_460), (2, 5, 350_932, 400_192), (2, 7, 347_571, 400_002),
    (3, 4, 418_979, 444_070), (3, 5, 371_306, 408_282), (3, 7, 352_406, 400_404),
    (3, 8, 349_888, 400_091), (3, 10, 347_822, 400_004), (3, 11, 347_373, 400_001),
    (4, 5, 450_835, 471_948), (4, 7, 366_500, 405_619), (4, 9, 353_373, 400_586),
    (4, 11, 349_479, 400_063), (4, 13, 347_974, 400_006), (4, 15, 347_290, 400_000),
    (5, 6, 481_429, 499_898), (5, 7, 402_778, 430_727), (5, 8, 376_308, 411_355),
    (5, 9, 364_191, 404_463), (5, 11, 354_050, 400_733), (5, 12, 351_752, 400_300),
    (5, 13, 350_264, 400_123), (5, 14, 349_263, 400_050), (5, 16, 348_074, 400_008),
    (5, 17, 347_714, 400_003), (5, 18, 347_447, 400_001), (5, 19, 347_244, 400_000),
    (6, 7, 510_630, 527_204), (6, 11, 362_842, 403_831), (6, 13, 354_548, 400_851),
    (6, 17, 349_130, 400_043), (6, 19, 348_146, 400_009), (6, 23, 347_216, 400_000),
  ]
  expect families == expected.map(((petals, turns, low, high)) => Family {
    shape: Shape { petals, turns },
    momenta: Span { low, high },
  })
}

test "each tile has its exact energy, rounded to ten decimals" {
  expect periodic_table(390_000).orbits.map(exact => exact.energy) == [
    0.9629031378, 0.9724000086, 0.9765245135, 0.9801034459, 0.9816572576, 0.9825074679,
    0.9852497633, 0.9865412383, 0.9867034796, 0.9869063798, 0.9871599714, 0.9873060932,
    0.9874595748, 0.9875593109, 0.9876055913, 0.9876476145, 0.9876665034, 0.9876770292,
    0.9877120583, 0.9877292565, 0.9877314573, 0.987734224, 0.9877377065, 0.9877397264,
    0.9877418598, 0.9877432531, 0.9877439016, 0.9877444918, 0.9877447575, 0.9877449056,
    0.9877453993,
  ]
}

test "a periodic table has the shapes that exist at its L" {
  (momentum, size) = each(
    (383_750, 30),
    (390_000, 31),
    (350_000, 17),
    (440_000, 1),
    (340_000, 0),
    (900_000, 0),
    (0, 0),
  )
  shapes = periodic_table(momentum)
  expect (shapes.orbits.size, shapes.missing.size) == (size, 36 - size)
}

// What someone gets by typing a tile's E and L, wherever it can start.
fn expect_true_orbit(exact: ExactOrbit, launch: Launch) {
  energy = read_energy(write_energy(exact.energy)) else panic("it can be typed")
  depths = roots_at(energy, exact.momentum) else panic("it has turning points")
  (least_whole, most_whole) = ((1.0 / depths.inner).ceil(), (1.0 / depths.outer).floor())
  particle = Particle.launched_near(energy, exact.momentum, launch) else {
    expect least_whole > most_whole
    return
  }

  for tolerance in [1, 10] {
    orbit = Orbit(particle, tolerance)
    expect orbit.fate == :orbiting and orbit.is_borderline == exact.is_borderline
    expect orbit.flower is some(found)
      and found.shape == exact.shape
      and found.miss_in_degrees() < 0.1
    expect orbit.closest == exact.closest and orbit.farthest() == exact.farthest
  }

  expect F64(particle.launch.radius) == F64(launch.radius).clamp(least_whole, most_whole)
}

type Tiled = Int where 347_000 <= it <= 528_000

test "typing a tile's E and L gives its orbit" (momentum: Tiled, launch: Launch) {
  for exact in periodic_table(momentum).orbits { expect_true_orbit(exact, launch) }
}

// There, rounding could make an orbit vanish or escape.
test "typing a tile's E and L gives its orbit at both ends of each shape's range" {
  launch = Launch { radius: each(6, 40), heading: each(Heading.all) }
  for family in families {
    for momentum in [family.momenta.low, family.momenta.high] {
      expect_true_orbit(ExactOrbit(family.shape, momentum), launch)
    }
  }
}
