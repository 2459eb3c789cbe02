import ../physics/energy { Energy }
import ../physics/orbit { Orbit }
import ../physics/particle { Heading, Launch, Momentum, Particle }
import ../physics/track { trace }
import ../samples { finest }

const close_up = Lens { reach: 10.0, is_squeezed: false }

test "a trail joins the rim and leaves it at the angles where the path crosses it" {
  points = [
    Point { radius: 9.0 },
    Point { radius: 13.0, angle: 0.04 },
    Point { radius: 11.0, angle: 0.0625 },
    Point { radius: 9.0, angle: 0.09375 },
  ]
  trail = Trail(Track(points, 2.0, 13.0), close_up)
  expect (trail.inner, trail.outer) == (2.0, 10.0)
  expect trail.points.map(point => (point.radius, point.angle))
    == [(9.0, 0.0), (10.0, 0.01), (10.0, 0.04), (10.0, 0.0625), (10.0, 0.078125), (9.0, 0.09375)]
}

fn expect_sound_trail(particle: Particle) {
  track = trace(Orbit(particle, 5))
  if track.inner > 10.0 { return }  // No lens has its rim inside the turning point.
  points = Trail(track, close_up).points
  var next = 0
  for i, point in points {
    // On a path that goes straight out, the point where it joins the rim is the same as the next.
    if next == track.points.size {
      expect point.radius == 10.0 and point == points[i - 1]
      continue
    }

    after = track.points[next]
    if point == Polar { radius: min(after.radius, 10.0), angle: after.angle } {
      next += 1
      continue
    }

    // Any other point is on the rim, at an angle where the path isn't inside it.
    before = track.points[next - 1]
    expect point.radius == 10.0 and before.angle <= point.angle <= after.angle
    if before.angle == after.angle { continue }
    share = (point.angle - before.angle) / (after.angle - before.angle)
    expect before.radius + share * (after.radius - before.radius) >= 10.0 - 1e-6
  }

  expect next == track.points.size
}

test "a trail keeps each point's angle, and adds only points on the rim" (
  energy: Energy,
  momentum: Momentum,
  launch: Launch,
) {
  expect_sound_trail(Particle.launched(energy, momentum, launch) else return)
}

test "a trail keeps each point's angle for the particles that take all ten decimals" {
  set_time_limit(120s)
  for particle in finest(each(Heading.all)) { expect_sound_trail(particle) }
}
