// The path that's drawn for an orbit, as points that are close enough to join with straight lines.
import math { pi, tau }
import ./curve { Curve }
import ./floats { within }
import ./orbit { Orbit }
import ./potential { horizon }
import ./roots { start_depth }
import ./turning { closest_approach, farthest_reach }

// `time` is the particle's own, since its launch, and `phase` is how far along its curve it is.
pub data Point { radius: F64, angle: F64 = 0.0, time: F64 = 0.0, phase: F64 = 0.0 }

pub type Track {
  pub readonly points: List<Point>,
  pub readonly inner: F64,
  pub readonly outer: F64,
}
  claim @inner <= @outer and @points.size > 0
  claim every point in @points { @inner <= point.radius <= @outer }

const longest_arc = 3.0 * pi / 180.0

// Points that are drawn this share outside the inner turning point are close enough together that
// the lines between them stay outside it too.
pub const full_clearance = 2e-5

// The roundest orbits have less room to give, and give a quarter of what they have.
pub fn clearance(inner: F64, outer: F64) -> F64 { min(full_clearance, (outer / inner - 1.0) / 4.0) }

// A path that never ends stops this far short of the phase at which it would reach the crest.
const crest_gap = 1e-4

pub fn trace(orbit: Orbit) -> Track {
  claim if closest_approach(orbit.particle) is some(closest) {
    every point in result.points { point.radius >= closest.radius }
  }

  claim if farthest_reach(orbit.particle) is some(farthest) {
    every point in result.points { point.radius <= farthest.radius }
  }

  // The outline and the moving dot are held to these.
  claim if closest_approach(orbit.particle) is some(closest) { result.inner == closest.radius }
  claim if farthest_reach(orbit.particle) is some(farthest) { result.outer == farthest.radius }

  inner = closest_approach(orbit.particle)?.radius else horizon
  outer = farthest_reach(orbit.particle)?.radius else edge(orbit)
  curve = Curve(orbit.particle)
  start = curve.phase_at(start_depth(orbit.particle))
  from = if orbit.particle.launch.heading == :inward { start } else { -start }
  Track(follow(curve, from, last_phase(orbit, curve, from), inner, outer), inner, outer)
}

// A radius at a turning point can be rounded to just beyond it, so each is held within them.
pub fn Track.new(points: [Point], inner: F64, outer: F64) -> Track {
  require inner <= outer, points.size > 0
  claim identical(result.inner, inner) and identical(result.outer, outer)

  clamped = points.map(point => Point { ..point, radius: within(point.radius, inner, outer) })
  Track { points: clamped, inner, outer }
}

// How far out the picture goes for a particle that has no outer turning point.
fn edge(orbit: Orbit) -> F64 {
  start = F64(orbit.particle.launch.radius)
  if orbit.fate == :escaping { max(2.0 * start, 20.0) } else { start }
}

// A flower is followed until it closes, and another orbit for up to a dozen turns.
pub fn laps(orbit: Orbit) -> Int? {
  if orbit.flower is some(flower) { return flower.shape.petals }
  (12_000 / (try orbit.rotation)).clamp(1, 7)
}

fn last_phase(orbit: Orbit, curve: Curve, from: F64) -> F64 {
  match orbit.fate {
    :orbiting => if laps(orbit) is some(count) { from + F64(count) * tau } else { pi - crest_gap }
    :falling => curve.phase_at(1.0 / horizon)
    :escaping => {
      leaving = -curve.phase_at(1.0 / edge(orbit))
      if orbit.particle.launch.heading == :inward { tau + leaving } else { leaving }
    }
  }
}

fn follow(curve: Curve, from: F64, to: F64, inner: F64, outer: F64) -> List<Point> {
  room = clearance(inner, outer)
  var point = Point { radius: 1.0 / curve.depth(from), phase: from }, phase = from, step = 0.05
  var points: List<Point> = [point]
  while phase < to {
    // Stopping at each multiple of π puts a point on each turning point.
    next_turn = ((phase / pi + 1e-9).floor() + 1.0) * pi
    next = min(phase + step, min(next_turn, to))
    (angle, time) = curve.advance(phase, next)
    radius = 1.0 / curve.depth(next)
    if angle > longest_arc
        or could_cut_in(min(point.radius, radius) / inner, angle, room)
        or not is_nearly_straight(curve, phase, next) {
      step *= 0.6
      continue
    }

    point = Point { radius, angle: point.angle + angle, time: point.time + time, phase: next }
    points.push(point)
    (phase, step) = (next, min(step * 1.2, 0.1))
  }

  points
}

// Whether a line across this angle might sag inside the inner turning point, if its nearer end is
// `ratio` times as far out. This allows for radii that are drawn by their square roots, and has a
// little to spare for rounding.
pub fn could_cut_in(ratio: F64, angle: F64, room: F64) -> Bool {
  max(ratio, 1.0 + 2.0 * room) * (1.0 - angle * angle / 2.0) < 1.0 + room / 10.0
}

fn is_nearly_straight(curve: Curve, from: F64, to: F64) -> Bool {
  (first, last) = (1.0 / curve.depth(from), 1.0 / curve.depth(to))
  middle = 1.0 / curve.depth((from + to) / 2.0)
  (last - first).abs() <= 0.06 * middle and ((first + last) / 2.0 - middle).abs() <= 0.001 * middle
}

pub fn Track.end(self) -> Point { @points[@points.size - 1] }
