import math { tau }
import ../page { corners, reach_of, turns_of }
import ../physics/energy { Energy, FineEnergy, energy_step, from_steps }
import ../physics/orbit { Orbit }
import ../physics/particle { Heading, Launch, Momentum, Particle, least_to_start, real }
import ../physics/potential { level }
import ../physics/track { Track, trace }
import ../physics/turning { closest_approach, farthest_reach }
import ../samples { finest, launched, under_peak }
import ./lens { Lens }
import ./trail { Trail }

// Reads the path's text back, in every lens.
fn expect_sound_outline(particle: Particle) {
  track = trace(Orbit(particle, 5))
  least = track.points.map(point => point.radius).min() else panic("a track has points")
  for is_squeezed in [false, true] {
    ordinary = Lens(track, is_squeezed)
    unchanged = checked_text(particle, track, ordinary)
    close = checked_text(particle, track, Lens(track, is_squeezed, is_close_up: true))

    // Keeping clear of the rings hardly moves a corner.
    drawn = corners(unchanged)
    expect drawn.size == track.points.size
    for i, (x, y) in drawn {
      spot = ordinary.spot(track.points[i])
      expect (x - spot.x).hypot(y - spot.y) <= 2e-5 * spot.x.hypot(spot.y) + 3e-4
    }

    // Within 0.00001 M of the rim, either picture will do.
    if least > 10.00001 or (least >= 9.99999 and close == unchanged) {
      expect close == unchanged
    } else {
      expect_sound_close_up(close, track, is_squeezed)
    }
  }
}

// Whatever the lens, neither a line nor a dot is drawn beyond the particle's own turning points.
fn checked_text(particle: Particle, track: Track, lens: Lens) -> Text {
  inner = lens.distance(closest_approach(particle)?.radius else 2.0)
  outer = lens.distance(farthest_reach(particle)?.radius else track.outer)
  text = Outline(Trail(track, lens)).text()
  (nearest, farthest) = reach_of(text)
  expect inner <= nearest and farthest <= outer
  for point in track.points {
    spot = lens.spot(point)
    expect inner - 1e-9 <= spot.x.hypot(spot.y) <= outer + 1e-9
  }

  text
}

// Where a close-up should draw a radius, worked out without a lens.
fn close_up_distance(radius: F64, is_squeezed: Bool) -> F64 {
  share = min(radius, 10.0) / 10.0
  1000.0 * if is_squeezed { share.sqrt() } else { share }
}

fn expect_sound_close_up(text: Str, track: Track, is_squeezed: Bool) {
  (nearest, farthest) = reach_of(text)
  expect nearest >= close_up_distance(track.inner, is_squeezed)
  if track.outer <= 10.0 or track.inner < 9.999 {
    expect farthest <= close_up_distance(track.outer, is_squeezed)
  } else {
    expect farthest <= 1000.021
  }

  // It's one line, which turns as far as the particle does.
  expect text.bytes.count(letter => letter == 'M') == 1
  expect turns_of(text).is_near(track.points[track.points.size - 1].angle / tau, 1e-6)

  // It goes through each of the track's points in turn, or through the rim at that angle.
  drawn = corners(text)
  var next = 0
  for point in track.points {
    distance = close_up_distance(point.radius, is_squeezed)
    (x, y) = (distance * point.angle.cos(), -distance * point.angle.sin())
    found = drawn[next..].find_where(at => (at.0 - x).hypot(at.1 - y) <= 2e-5 * distance + 3e-4)
    next += found else panic("a point isn't drawn")
  }
}

test "no line is drawn beyond a turning point" (
  energy: Energy,
  momentum: Momentum,
  launch: Launch,
) {
  expect_sound_outline(Particle.launched(energy, momentum, launch) else return)
}

test "no line is drawn beyond a turning point of the widest orbits, or of those by the crest" {
  energy = each(99_920, 99_999, 100_000)
  for momentum in [0, 399_999, 400_000, 400_001, 420_000, 900_000] {
    expect_sound_outline(
      launched(from_steps(energy), momentum, radius: 40, heading: each(Heading.all))
    )
  }
}

test "no line is drawn beyond a turning point of the roundest orbit at each radius" {
  // Of all the particles that a grid can have, this one has the least room between its turning
  // points: 0.12%.
  expect_sound_outline(launched(0.97231, 454_375, radius: 17))
  for radius in 6..=40 {
    r = F64(radius)
    momentum = (1e5 * r / (r - 3.0).sqrt()).to_int_clamped(0, 900_000)
    energy = (1e5 * level(real(momentum), r)).ceil().to_int_clamped(80_000, 140_000)
    expect_sound_outline(launched(from_steps(energy), momentum, radius: radius))
  }
}

test "no line is drawn beyond a turning point of a path that whirls just under or over the peak" {
  for momentum in 350_000..=600_000 by 12_503 {
    under = under_peak(momentum)
    for energy in [under, under + energy_step] {
      expect_sound_outline(launched(energy, momentum, radius: 6))
    }
  }
}

test "no line is drawn beyond a turning point of a particle that takes all ten decimals" {
  set_time_limit(120s)
  for particle in finest(each(Heading.all)) { expect_sound_outline(particle) }
}

test "no line is drawn beyond a turning point that's on a close-up's rim, or a hair to either side" {
  set_time_limit(120s)
  turn = each(9.98, 9.998, 9.999, 9.9999, 9.99999, 9.999994, 10.0, 10.0001, 10.002)
  heading = each(Heading.all)

  // The circular orbit at 10 M has L = 3.77964. With less, this is the outer turning point.
  for momentum in [0, 370_000, 377_950, 377_964, 377_965, 377_980, 400_000, 500_000, 700_000] {
    energy = FineEnergy.units((1e10 * level(real(momentum), turn)).ceil().to_int_clamped())
    for radius in [9, 10, 12] {
      launch = Launch { radius, heading }
      expect_sound_outline(Particle.launched(energy, momentum, launch) else continue)
    }
  }
}

test "no line is drawn beyond a turning point of the roundest orbits that straddle the rim" {
  momentum = each(377_962..=377_967)
  for extra in [0, 1, 100] {
    energy = least_to_start(momentum, 10) + FineEnergy.units(extra)
    expect_sound_outline(launched(energy, momentum, radius: 10))
  }
}

test "a line is refused if it sags inside the inner ring, though both of its ends are outside" {
  band = Band { inner: 100, outer: 200 }
  expect band.holds(Corner { x: 110, y: 0 }, Corner { x: 105, y: 30 })
  expect not band.holds(Corner { x: 99, y: 20 }, Corner { x: 99, y: -20 })
  expect not band.holds(Corner { x: 200, y: 0 }, Corner { x: 200, y: 1 })
}
