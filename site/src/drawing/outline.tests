import ../page { corners, reach_of }
import ../physics/orbit { Orbit }
import ../physics/particle { Energy, Heading, Launch, Momentum, Particle, from_steps, real }
import ../physics/potential { closest_approach, farthest_reach, level, peak_radius }
import ../physics/track { trace }
import ../samples { finest, launched }

// Reads the path's text back, in both lenses.
fn expect_sound_outline(particle: Particle) {
  track = trace(Orbit(particle, 5))
  for is_squeezed in [false, true] {
    lens = Lens(track, is_squeezed)
    text = Outline(track, lens).text()
    (nearest, farthest) = reach_of(text)
    expect nearest >= lens.distance(closest_approach(particle) else 2.0)
    expect farthest <= lens.distance(farthest_reach(particle) else track.outer)

    // Keeping clear of the rings hardly moves a corner.
    drawn = corners(text)
    expect drawn.size == track.points.size
    for i, (x, y) in drawn {
      spot = lens.spot(track.points[i])
      expect (x - spot.x).hypot(y - spot.y) <= 2e-5 * spot.x.hypot(spot.y) + 3e-4
    }
  }
}

test "no line is drawn beyond a turning point" (
  energy: Energy,
  momentum: Momentum,
  launch: Launch,
) {
  expect_sound_outline(Particle.launched(energy, momentum, launch) else return)
}

test "nor is one of the widest orbits, or of those by the crest" {
  energy = each(99_920, 99_999, 100_000)
  for momentum in [0, 399_999, 400_000, 400_001, 420_000, 900_000] {
    expect_sound_outline(
      launched(from_steps(energy), momentum, radius: 40, heading: each(Heading.all))
    )
  }
}

test "nor is one of the roundest orbits at each radius" {
  // Of all the particles that a grid can have, this one has the least room between its turning
  // points: 0.12%.
  expect_sound_outline(launched(9_723_100_000, 454_375, radius: 17))
  for radius in 6..=40 {
    r = F64(radius)
    momentum = (1e5 * r / (r - 3.0).sqrt()).to_int_clamped(0, 900_000)
    energy = (1e5 * level(real(momentum), r)).ceil().to_int_clamped(80_000, 140_000)
    expect_sound_outline(launched(from_steps(energy), momentum, radius: radius))
  }
}

test "nor is one of those that whirl just under or over the peak" {
  for momentum in 350_000..=600_000 by 12_503 {
    peak = level(real(momentum), peak_radius(real(momentum)) else panic("it has a peak"))
    under = (peak * 1e5).floor().to_int_clamped(80_000, 139_999)
    for energy in [under, under + 1] {
      expect_sound_outline(launched(from_steps(energy), momentum, radius: 6))
    }
  }
}

test "nor is one of those that take all ten decimals" {
  set_time_limit(120s)
  for particle in finest(each(Heading.all)) { expect_sound_outline(particle) }
}

test "a line is refused if it sags inside the inner ring, though both of its ends are outside" {
  band = Band { inner: 100, outer: 200 }
  expect band.holds(Corner { x: 110, y: 0 }, Corner { x: 105, y: 30 })
  expect not band.holds(Corner { x: 99, y: 20 }, Corner { x: 99, y: -20 })
  expect not band.holds(Corner { x: 200, y: 0 }, Corner { x: 200, y: 1 })
}
