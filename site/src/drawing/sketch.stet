// What every picture of a path has, large or small.
import ../physics/potential { horizon }
import ../physics/track { Track }
import ./lens { Lens, close_up_reach }
import ./outline { Outline }
import ./trail { Trail }

pub data Sketch { lens: Lens, hole_radius: F64, path: Text, why_no_close_up: Text? }

pub fn Sketch.new(track: Track, is_squeezed: Bool, is_close_up: Bool) -> Sketch {
  lens = Lens(track, is_squeezed, is_close_up: is_close_up)
  Sketch {
    lens,
    hole_radius: lens.distance(horizon),
    path: Outline(Trail(track, lens)).text(),
    why_no_close_up: if lens.framing == :stays_outside {
      "Stays outside {close_up_reach} M"
    } else {
      none
    },
  }
}
