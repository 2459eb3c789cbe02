// What a histogram's slider does to its brush. Its thumbs stand on the edges between bins, but the
// brush's ends can be anywhere, as when they came from a link or from another map.
import ../physics/orbit { Orbit }
import ./axis { Axis }
import ./selection { Filter, is_wanted }
import ./span { Span }

pub type Thumb = least | greatest

// The brush's values, which with no brush are the whole axis's.
fn ends(axis: Axis, filter: Filter) -> Span {
  filter.brush(axis.measure) else axis.values_in(axis.all_bins())
}

// The edges that the thumbs are on.
pub fn thumbs(axis: Axis, filter: Filter) -> Span {
  bins = axis.bins_in(ends(axis, filter)) else axis.all_bins()
  Span { low: bins.low, high: bins.high + 1 }
}

pub fn with_thumb(axis: Axis, filter: Filter, thumb: Thumb, edge: Size) -> Filter {
  require edge <= axis.bins.size

  // The other end stays exactly as it was.
  spec before = ends(axis, filter)
  claim if thumb == :least { ends(axis, result).high == before.high }
  claim if thumb == :greatest { ends(axis, result).low == before.low }

  // Narrowing adds no particle.
  spec from = thumbs(axis, filter)
  spec is_narrowing = if thumb == :least { edge >= from.low } else { edge <= from.high }
  claim every orbit: Orbit {
    if is_narrowing and is_wanted(orbit, result) { is_wanted(orbit, filter) }
  }

  // Where the thumbs meet, the brush keeps one bin.
  at = thumbs(axis, filter)
  chosen = match thumb {
    :least => Span { low: min(edge, at.high - 1), high: at.high - 1 }
    :greatest => Span { low: at.low, high: max(edge - 1, at.low) }
  }

  var moved = filter
  moved.set_brush(axis.measure, if chosen == axis.all_bins() { none } else { axis.values_in(chosen) })
  moved
}
