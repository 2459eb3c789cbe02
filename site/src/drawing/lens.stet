// How a path is laid out in a picture, whose middle is the hole and whose y runs down.
import ../physics/particle { Particle }
import ../physics/track { Point, Track }
import ../physics/turning { turning_radii }
import ./svg { Spot }

// A lens's reach is drawn this far from the middle, and so is anything beyond it.
pub const rim = 1000.0

// Every close-up has this reach, in M. Any other picture reaches to its path's farthest point.
pub const close_up_reach = 10.0

// A path that `stays_outside` a close-up's rim would lie wholly on it, so it keeps its own scale.
pub type Framing = own_scale | close_up | stays_outside

// With `is_squeezed`, a radius is drawn by its square root, which opens out the whirls of a wide
// orbit. Either way a greater radius is drawn farther out, and angles are true.
pub data Lens { reach: F64, is_squeezed: Bool, framing: Framing = :own_scale }

pub fn Lens.new(track: Track, is_squeezed: Bool, is_close_up: Bool = false) -> Lens {
  // Nothing is pulled in to a rim that's inside the closest approach.
  claim track.inner <= result.reach
  claim result.reach == if result.framing == :close_up { 10.0 } else { track.outer }
  claim (result.framing == :own_scale) == not is_close_up
  claim if result.framing == :close_up {
    any point in track.points { point.radius < 10.0 }
  }

  claim if result.framing == :stays_outside {
    every point in track.points { point.radius >= 9.99999 }
  }

  if not is_close_up { return Lens { reach: track.outer, is_squeezed } }

  // A path that's launched outward from the rim can be rounded to just inside it.
  if track.points.any(point => point.radius < close_up_reach - 1e-6) {
    Lens { reach: close_up_reach, is_squeezed, framing: :close_up }
  } else {
    Lens { reach: track.outer, is_squeezed, framing: :stays_outside }
  }
}

pub fn Lens.distance(self, radius: F64) -> F64 {
  share = radius / @reach
  rim * if @is_squeezed { share.sqrt() } else { share }
}

pub fn Lens.spot(self, point: Point) -> Spot {
  distance = @distance(min(point.radius, @reach))
  Spot { x: distance * point.angle.cos(), y: -distance * point.angle.sin() }
}

// How far out the particle's turning points are drawn. One that's beyond the rim has no ring.
pub fn Lens.rings(self, particle: Particle) -> List<F64> {
  turning_radii(particle).filter(radius => radius <= @reach).map(radius => @distance(radius))
}

expect Lens { reach: 40.0, is_squeezed: false }.distance(10.0) == 250.0
expect Lens { reach: 40.0, is_squeezed: true }.distance(10.0) == 500.0
expect Lens { reach: 10.0, is_squeezed: true }.spot(Point { radius: 40.0 }).x == rim
