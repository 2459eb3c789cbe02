// Where a particle is at any moment of its run.
//
// A straight line between two points of a track is close enough to draw, but not to quote. So this
// follows the particle's own curve from the point before.
import math { tau }
import ./curve { Curve }
import ./floats { within }
import ./orbit { Orbit }
import ./track { Point, Track, laps }

// `share` is how far through the track's time the particle is, from 0 to 1.
pub fn position(orbit: Orbit, track: Track, share: F64) -> Point {
  claim track.inner <= result.radius <= track.outer

  curve = Curve(orbit.particle)
  count = laps(orbit) else return at_time(curve, track, share * track.end().time)

  // Every lap is like the first. Timing each from its own start keeps the digits that the widest
  // orbits' long laps would round away.
  lap = at_phase(curve, track, track.points[0].phase + tau)
  progress = share * F64(count)
  done = progress.floor()
  point = at_time(curve, track, (progress - done) * lap.time)
  Point {
    radius: point.radius,
    angle: point.angle + done * lap.angle,
    time: point.time + done * lap.time,
    phase: point.phase + done * tau,
  }
}

fn at_time(curve: Curve, track: Track, time: F64) -> Point {
  var low = track.points[0].phase, high = track.end().phase
  for _ in 0..64 {
    middle = (low + high) / 2.0
    if at_phase(curve, track, middle).time <= time { low = middle } else { high = middle }
  }

  at_phase(curve, track, low)
}

fn at_phase(curve: Curve, track: Track, phase: F64) -> Point {
  before = track.points[track.points.partition_point(point => point.phase <= phase) - 1]
  (angle, time) = curve.advance(before.phase, phase)
  Point {
    radius: within(1.0 / curve.depth(phase), track.inner, track.outer),
    angle: before.angle + angle,
    time: before.time + time,
    phase,
  }
}
