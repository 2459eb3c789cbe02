// A track as one lens shows it. That's the same path, except that it runs round the rim wherever it
// would be outside that, which only happens in a close-up.
import ../physics/track { Point, Track, clearance, could_cut_in, full_clearance }
import ./lens { Lens }

// The radius is in M.
pub data Polar { radius: F64, angle: F64 }

// The lines that join the points have to stay from `inner` to `outer`.
pub type Trail {
  pub readonly lens: Lens,
  pub readonly points: List<Polar>,
  pub readonly inner: F64,
  pub readonly outer: F64,
}
  claim @inner <= @outer and @points.size > 0
  claim every point in @points { @inner <= point.radius <= @outer }

// Straight lines can't follow the rim exactly, and may not sag inside the inner turning point. So
// `outer` is kept this many times as far out as that, even if it's then a little outside the rim.
// A full clearance takes a gap of four clearances, and the fifth is to spare for rounding.
const least_ratio = 1.0 + 5.0 * full_clearance

pub fn Trail.new(track: Track, lens: Lens) -> Trail {
  require 0.0 < track.inner <= lens.reach, lens.reach.is_finite()

  spec reach = lens.reach
  claim identical(result.lens, lens)

  // Whatever the lens, the lines are held to the particle's own turning points.
  claim identical(result.inner, track.inner) and result.outer <= track.outer
  claim lens.distance(result.outer) <= lens.distance(track.outer)
  claim every point in result.points { point.radius <= reach }

  // A track that's all within reach is left as it is.
  claim if track.outer <= reach {
    identical(result.outer, track.outer)
      and result.points.size == track.points.size
      and every i, point in track.points {
        identical(result.points[i], Polar { radius: point.radius, angle: point.angle })
      }
  }

  // No point is lost or turned, and none is made up inside the rim.
  claim every point in track.points {
    any shown in result.points { stands_for(shown, point, reach) }
  }

  claim every shown in result.points {
    shown.radius == reach or any point in track.points { stands_for(shown, point, reach) }
  }

  // It starts and ends at the same angles, so it turns as far.
  claim stands_for(result.points[0], track.points[0], reach)
  claim stands_for(
    result.points[result.points.size - 1],
    track.points[track.points.size - 1],
    reach,
  )

  inner = track.inner
  if track.outer <= lens.reach {
    unchanged = track.points.map(point => Polar { radius: point.radius, angle: point.angle })
    return Trail { lens, points: unchanged, inner, outer: track.outer }
  }

  outer = min(track.outer, max(lens.reach, inner * least_ratio))
  room = clearance(inner, outer)
  var points: List<Polar> = [pulled_in(track.points[0], lens.reach)]
  for i in 1..track.points.size {
    (from, to) = (track.points[i - 1], track.points[i])
    points.extend(along_rim(from, to, lens.reach, inner, room))
    points.push(pulled_in(to, lens.reach))
  }

  Trail { lens, points, inner, outer }
}

spec fn stands_for(shown: Polar, point: Point, reach: F64) -> Bool {
  shown.radius == min(point.radius, reach) and identical(shown.angle, point.angle)
}

fn pulled_in(point: Point, reach: F64) -> Polar {
  Polar { radius: if point.radius > reach { reach } else { point.radius }, angle: point.angle }
}

// The points on the rim that a step needs between its ends: one where it crosses the rim, and
// enough along it that no line sags inside the inner turning point.
fn along_rim(from: Point, to: Point, reach: F64, inner: F64, room: F64) -> List<Polar> {
  claim every point in result { identical(point.radius, reach) }

  if from.radius <= reach and to.radius <= reach { return [] }

  // These are the shares of the step at which it joins the rim and leaves it.
  crossing = (reach - from.radius) / (to.radius - from.radius)
  joins = if from.radius < reach { crossing } else { 0.0 }
  leaves = if to.radius < reach { crossing } else { 1.0 }

  var pieces = 1
  arc = (leaves - joins) * (to.angle - from.angle)
  while could_cut_in(reach / inner, arc / F64(pieces), room) { pieces += 1 }

  var points = List<Polar>()
  first = if from.radius < reach { 0 } else { 1 }
  last = if to.radius < reach { pieces } else { pieces - 1 }
  for piece in first..=last {
    share = joins + (leaves - joins) * F64(piece) / F64(pieces)
    points.push(Polar { radius: reach, angle: from.angle + share * (to.angle - from.angle) })
  }

  points
}

expect least_ratio == 1.0001 and clearance(10.0, 10.0 * least_ratio) == full_clearance
