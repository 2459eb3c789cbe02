import ../samples { home_orbits }
import ./grid { home }
import ./measure { Measure }

fn brush_after(axis: Axis, brush: Span?, thumb: Thumb, edge: Size) -> Span? {
  var filter = Filter {}
  filter.set_brush(axis.measure, brush)
  with_thumb(axis, filter, thumb, edge).brush(axis.measure)
}

test "a brush that's within one bar can't be narrowed, and each end can be widened alone" {
  axis = Axis(:closest, home, home_orbits())
  brush = Span.between(5000, 5010)
  at = thumbs(axis, Filter { closest: brush })
  expect brush_after(axis, brush, :least, at.high) == brush
  expect brush_after(axis, brush, :greatest, at.low) == brush
  expect brush_after(axis, brush, :least, 0) == Span.between(axis.bins[0].low, 5010)
  expect brush_after(axis, brush, :greatest, 60) == Span.between(5000, axis.bins[59].high)
}

test "a brush that misses every cell has both thumbs where it is" {
  axis = Axis(:momentum, home, [])
  for (low, high, edge) in [(0, 100, 0), (400_001, 400_002, 57), (500_000, 600_000, 121)] {
    expect thumbs(axis, Filter { momentum: Span.between(low, high) }) == Span.between(edge, edge)
  }
}

test "opening one end leaves no brush only if the other is just at the axis's end" {
  axis = Axis(Measure.momentum, home, [])
  expect brush_after(axis, Span.between(400_000, 480_000), :least, 0) is none
  expect brush_after(axis, Span.between(400_000, 480_001), :least, 0)
    == Span.between(330_000, 480_001)
}
