// The clock's radius, against a model that steps the motion and knows nothing of a track.
import ../model/wording
import ../samples { finest, launched, spread }
import ./energy { Energy, FineEnergy, escape_energy }
import ./particle { Heading, Launch, Momentum, Particle }
import ./stepper { Motion }
import ./track { trace }
import ./turning { farthest_reach }

type Notch = Int where 0 <= it <= 1000
type Digit = Int where 1 <= it <= 9

// The clock has more digits to get right than a flight does, so its steps are shorter.
const stride = 0.001

fn time_until(particle: Particle, from: Motion, is_past: fn(Motion) -> Bool) -> F64 {
  var now = from, time = 0.0, scale = 1.0
  while scale > 1e-6 {
    step = scale * now.time_step(stride)
    next = now.after(step, particle)
    if is_past(next) { scale /= 2.0 } else { (now, time) = (next, time + step) }
  }

  time
}

fn radius_after(particle: Particle, from: Motion, time: F64) -> F64 {
  var now = from, left = time
  while left > 0.0 {
    step = min(now.time_step(stride), left)
    (now, left) = (now.after(step, particle), left - step)
  }

  now.radius
}

fn true_radius(orbit: Orbit, notch: Notch) -> F64 {
  (particle, launch) = (orbit.particle, F64(orbit.particle.launch.radius))
  share = F64(if laps(orbit) is some(count) { notch * count % 1000 } else { notch }) / 1000.0
  if share == 0.0 { return launch }
  if share == 1.0 and orbit.fate == :falling { return 2.0 }

  farthest = farthest_reach(particle)?.radius else {
    (start, edge) = (stepper.start(particle), max(2.0 * launch, 20.0))
    run = time_until(particle, start, now => now.radius < 2.0 or now.radius > edge)
    return radius_after(particle, start, share * run)
  }

  // Stepping outward would lose the digits that decide how far a wide orbit goes. So this only
  // falls from the top, and counts time from there. The way up is the same in reverse.
  top = Motion { radius: farthest, speed: 0.0 }
  fall = time_until(particle, top, now => now.speed > 0.0 or now.radius < 2.0)
  to_launch = time_until(particle, top, now => now.speed > 0.0 or now.radius < launch)
  first = if particle.launch.heading == :inward { to_launch } else { -to_launch }
  time = first + share * if orbit.fate == :falling { fall - first } else { 2.0 * fall }
  radius_after(particle, top, min(time, 2.0 * fall - time).abs())
}

fn shown_radius(orbit: Orbit, notch: Notch) -> Text {
  now = position(orbit, trace(orbit), F64(notch) / 1000.0)
  wording.clock(now).cut_text(" r ").1 else panic("the clock has a radius")
}

// It's right to within one in its last digit, which is its first decimal or at least its fifth
// digit.
fn expect_reading(shown: Str, radius: F64) {
  number = shown.cut(' ').0
  (digits, power) = number.cut('e')
  unit = 10.0.pow((power?.to_float() else 0.0) - F64(digits.cut('.').1?.size else 0))
  expect number.to_float() is some(value) and value.is_near(radius, unit)
  expect unit <= 0.11 or (radius >= 1e4 and unit <= 1.01e-4 * radius)
}

fn expect_right_clock(particle: Particle, notch: Notch) {
  orbit = Orbit(particle, 5)

  // The particle at the crest has no end to step to.
  if orbit.fate == :orbiting and laps(orbit) is none { return }
  expect_reading(shown_radius(orbit, notch), true_radius(orbit, notch))
}

test "the clock's radius is right for its share of the run" (
  energy: Energy,
  momentum: Momentum,
  launch: Launch,
  notch: Notch,
) {
  set_time_limit(120s)
  expect_right_clock(Particle.launched(energy, momentum, launch) else return, notch)
}

test "the clock's radius is right however far out the particle goes" (
  digit: Digit,
  zeros: Digit,
  momentum: Momentum,
  launch: Launch,
  notch: Notch,
) {
  set_time_limit(120s)
  energy = escape_energy - FineEnergy.units(digit * 10.pow(zeros - 1))
  expect_right_clock(Particle.launched(energy, momentum, launch) else return, notch)
}

test "the clock's radius is right just before the end of a lap, at it and just after it" {
  set_time_limit(120s)
  launch = Launch { radius: 12, heading: each(Heading.all) }
  energy: Energy = each(0.9999999999, 0.9999999971, 0.9999996938, 0.99999, 0.9992)
  for momentum in [0, 390_000, 400_000, 401_000, 405_000, 420_000, 500_000] {
    particle = Particle.launched(energy, momentum, launch) else continue
    for notch in [1, 143, 200, 250, 333, 500, 600, 857, 999, 1000] {
      expect_right_clock(particle, notch)
    }
  }
}

test "the clock's radius is right for each class of particle" {
  set_time_limit(120s)
  launch = Launch { radius: each(6, 40), heading: each(Heading.all) }
  for i, particle in spread(launch) { expect_right_clock(particle, i * 37 % 1001) }
}

// The stepped model can't follow a particle that's this near the peak, or at it. These radii are
// from a calculation to 40 digits.
test "the clock's radius is right for the particles that whirl the longest" {
  (energy, momentum, notch, expected): (Energy, Momentum, Notch, F64) = each(
    (0.987745877, 390_000, 700, 4.1096),
    (0.971962796, 376_390, 950, 4.0544),
    (1.3612807844, 635_029, 950, 3.1383),
    (0.942853315, 346_474, 990, 4.5453),
    (0.9719627959, 376_390, 400, 18.8595),
  )
  orbit = Orbit(launched(energy, momentum, radius: 6), 5)
  expect_reading(shown_radius(orbit, notch), expected)
}

test "a run passes through each point of its track, at that point's angle" {
  set_time_limit(120s)
  launch = Launch { radius: 12, heading: each(Heading.all) }
  for particle in spread(launch) + [launched(escape_energy, 400_000)] {
    orbit = Orbit(particle, 5)
    track = trace(orbit)
    for i in 0..track.points.size by 29 {
      point = track.points[i]
      now = position(orbit, track, point.time / track.end().time)
      expect now.radius.is_near(point.radius, 1e-4) and now.angle.is_near(point.angle, 1e-4)
      expect now.time.is_near(point.time, 1e-4)
    }
  }
}

test "a run starts and ends where its track does, even for those that take all ten decimals" {
  set_time_limit(120s)
  for particle in finest(each(Heading.all)) {
    orbit = Orbit(particle, 5)
    track = trace(orbit)
    for (share, point) in [(0.0, track.points[0]), (1.0, track.end())] {
      now = position(orbit, track, share)
      expect now.radius.is_near(point.radius, 1e-6) and now.angle.is_near(point.angle, 1e-4)
    }
  }
}
