// What a histogram's slider does to its brush. Its thumbs stand on the edges between bins, but the
// brush's ends can be anywhere, as when they came from a link or from another map.
import ../physics/orbit { Orbit }
import ./axis { Axis }
import ./selection { Filter, is_wanted }
import ./span { Span }

pub type Thumb = least | greatest

// The brush's values, which with no brush are the whole axis's.
fn ends(axis: Axis, filter: Filter) -> Span {
  filter.brush(axis.measure) else axis.values_in(axis.all_bins())
}

// The edges that the thumbs are on. They're on the same one if the brush misses every bin.
pub fn thumbs(axis: Axis, filter: Filter) -> Span { axis.edges_around(ends(axis, filter)) }

pub fn with_thumb(axis: Axis, filter: Filter, thumb: Thumb, edge: Size) -> Filter {
  require edge <= axis.bins.size

  // The other end stays exactly as it was.
  spec before = ends(axis, filter)
  claim if thumb == :least { ends(axis, result).high == before.high }
  claim if thumb == :greatest { ends(axis, result).low == before.low }

  // Narrowing adds no particle.
  spec from = thumbs(axis, filter)
  spec is_narrowing = if thumb == :least { edge >= from.low } else { edge <= from.high }
  claim every orbit: Orbit {
    if is_narrowing and is_wanted(orbit, result) { is_wanted(orbit, filter) }
  }

  // Short of the other thumb, the end that's moved goes to its new edge.
  claim if thumb == :least and edge != from.low and edge < from.high {
    ends(axis, result).low == axis.bins[edge].low
  }

  claim if thumb == :greatest and edge != from.high and edge > from.low {
    ends(axis, result).high == axis.bins[edge - 1].high
  }

  // The thumbs stop a bin apart, and one that gets nowhere leaves its end as it is.
  (at, values) = (thumbs(axis, filter), ends(axis, filter))
  moved = match thumb {
    :least => {
      to = min(edge, max(at.low, at.high - 1))
      if to == at.low { return filter }
      Span { ..values, low: axis.bins[to].low }
    }
    :greatest => {
      to = max(edge, min(at.high, at.low + 1))
      if to == at.high { return filter }
      Span { ..values, high: axis.bins[to - 1].high }
    }
  }

  all_values = axis.values_in(axis.all_bins())
  prove if is_narrowing {
    values.low <= moved.low and moved.high <= values.high and moved != all_values
  }

  // A slider that's opened to just the whole axis leaves no brush.
  var next = filter
  next.set_brush(axis.measure, if moved == all_values { none } else { moved })
  next
}
