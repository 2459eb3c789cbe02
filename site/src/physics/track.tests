import ../samples { finest, launched, spread }
import ./energy { Energy, from_steps }
import ./particle { Heading, Launch, Momentum, Particle, real }
import ./rotation { rotation_per_lap }
import ./stepper

test "every point of a track is where the stepped motion is at that time" {
  set_time_limit(120s)
  launch = Launch { radius: each(6, 12, 40), heading: each(:inward, :outward) }
  for particle in spread(launch) {
    // A lap out to a thousand M takes so long that two clocks which agree to one part in a million
    // put the particle in visibly different places when it comes back.
    is_wide = farthest_reach(particle)?.radius is some(radius) and radius > 200.0
    drift = if is_wide { 1e-6 } else { 0.0 }

    var model = stepper.start(particle), now = 0.0
    for point in trace(Orbit(particle, 5)).points {
      for _ in 0..4 { model = model.after((point.time - now) / 4.0, particle) }
      now = point.time
      turning = real(particle.momentum) / model.radius.powi(2)
      expect point.radius.is_near(
        model.radius,
        1e-3 * model.radius + drift * now * model.speed.abs(),
      )
      expect point.angle.is_near(model.angle, 1e-3 + drift * now * turning)
    }
  }
}

fn expect_sound_track(particle: Particle) {
  orbit = Orbit(particle, 5)
  track = trace(orbit)
  (first, last) = (track.points[0], track.points[track.points.size - 1])
  expect first.radius.is_near(F64(particle.launch.radius), 1e-6)
  for i in 1..track.points.size {
    (before, after) = (track.points[i - 1], track.points[i])
    expect 0.0 <= after.angle - before.angle <= longest_arc + 1e-9 and after.time >= before.time
  }

  match orbit.fate {
    :falling => expect last.radius.is_near(2.0, 1e-9)
    :escaping => expect last.radius.is_near(edge(orbit), 1e-6)
    :orbiting => if rotation_per_lap(particle) is some(turns) {
      expect last.radius.is_near(first.radius, 1e-6)
      expect last.angle.is_near(F64(laps(orbit) else 0) * turns * tau, 1e-3)
      expect track.points.any(point => point.radius.is_near(track.inner, 1e-9 * track.inner))
      expect track.points.any(point => point.radius.is_near(track.outer, 1e-9 * track.outer))
    }
  }
}

test "a track starts at the launch, and ends as its class says" (
  energy: Energy,
  momentum: Momentum,
  launch: Launch,
) {
  expect_sound_track(Particle.launched(energy, momentum, launch) else return)
}

test "a track that's a hair from a border starts at the launch, and ends as its class says" {
  heading = each(Heading.all)
  for energy in 99_999..=100_001 {
    for momentum in [0, 399_999, 400_000, 400_001, 480_000] {
      expect_sound_track(launched(from_steps(energy), momentum, heading: heading))
    }
  }

  // These are by the innermost stable circular orbit, and on a nearly circular one.
  for momentum in 346_405..346_420 {
    expect_sound_track(launched(0.94282, momentum, radius: 6, heading: heading))
  }

  expect_sound_track(launched(0.94331, 347_000, radius: 6, heading: heading))
  expect_sound_track(launched(0.96226, 400_000, heading: heading))
}

test "a track that takes all ten decimals starts at the launch, and ends as its class says" {
  set_time_limit(120s)
  for particle in finest(each(Heading.all)) { expect_sound_track(particle) }
}

// The angles are from a calculation to 60 digits.
test "a particle that barely clears the peak whirls as often as it should" {
  (energy, momentum, angle): (Energy, Momentum, F64) = each(
    (0.987745877, 390_000, 31.76442),
    (0.971962796, 376_390, 48.64267),
    (1.3612807844, 635_029, 39.46275),
    (0.942853315, 346_474, 140.54426),
  )
  track = trace(Orbit(launched(energy, momentum, radius: 6), 5))
  expect track.end().angle.is_near(angle, 1e-3)
}

test "a particle at the crest winds round r = 4 without crossing it" {
  track = trace(Orbit(launched(1.0, 400_000), 5))
  last = track.end()
  expect last.radius.is_near(4.0, 1e-6) and last.angle > 4.0 * tau
}
