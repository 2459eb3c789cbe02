// The straight lines that are drawn for a trail, none of which crosses the rings of its turning
// points. Their corners are whole numbers, so what's checked is exactly what's written out.
import ../physics/track { clearance }
import ./trail { Trail }

// A corner is in ten-thousandths of the picture's unit. The widest orbits' inner rings are smaller
// than that, and are rounded outward like any other.
const fineness = 10_000.0

type Length = Int where -20_000_000 <= it <= 20_000_000
data Corner { x: Length, y: Length }

// The radii of the two rings, in the same units as a corner. A close-up's lines are held to its rim
// as well, so `outer` is whichever of the two is nearer.
data Band { inner: Length, outer: Length }

pub type Outline { corners: List<Corner>, band: Band }
  claim every i in 1..@corners.size { @band.holds(@corners[i - 1], @corners[i]) }

fn dot(a: Corner, b: Corner) -> Int { a.x * b.x + a.y * b.y }

// A quick test that the line from a to b stays between the rings. See lines_stay_between_rings.
fn Band.holds(self, a: Corner, b: Corner) -> Bool {
  min(dot(a, b), min(dot(a, a), dot(b, b))) >= @inner * @inner
    and max(dot(a, a), dot(b, b)) <= @outer * @outer
}

pub fn Outline.new(trail: Trail) -> Outline {
  claim result.corners.size == trail.points.size
  claim result.band.inner == (trail.lens.distance(trail.inner) * fineness).ceil().to_int()
  claim result.band.outer == (trail.lens.distance(trail.outer) * fineness).floor().to_int()

  lens = trail.lens
  (low, high) = (lens.distance(trail.inner) * fineness, lens.distance(trail.outer) * fineness)
  band = Band { inner: to_length(low.ceil()), outer: to_length(high.floor()) }

  // A line between two corners on the inner ring would cut inside it, so each is kept a little off
  // the ring. The whole units make up for rounding the rings and the corner.
  room = clearance(trail.inner, trail.outer)
  corners = trail.points.map(point => {
    lifted = max(lens.distance(point.radius) * fineness, low * (1.0 + room)) + 2.0
    Corner(min(lifted, high.floor() - 1.0), point.angle)
  })

  for i in 1..corners.size {
    if not band.holds(corners[i - 1], corners[i]) { panic("a path crosses a turning point") }
  }

  Outline { corners, band }
}

fn Corner.new(distance: F64, angle: F64) -> Corner {
  Corner {
    x: to_length((distance * angle.cos()).round()),
    y: to_length((-distance * angle.sin()).round()),
  }
}

fn to_length(value: F64) -> Length {
  value.to_int(-20_000_000, 20_000_000) else panic("a corner is far outside the picture")
}

// The `d` of an SVG path. With an exponent, a corner is written exactly, and sooner than a float
// is.
pub fn Outline.text(self) -> Text {
  "M" + @corners.map(corner => "{corner.x}e-4 {corner.y}e-4").join("L")
}

// Every point of every line is between the rings. This one is `part` parts of the way along the
// line that ends at corner i, with `rest` parts to go.
pub proof fn lines_stay_between_rings(outline: Outline, i: Int, part: Int, rest: Int) {
  require 1 <= i < outline.corners.size, part >= 0, rest >= 0

  spec (a, b) = (outline.corners[i - 1], outline.corners[i])
  spec (x, y) = (rest * a.x + part * b.x, rest * a.y + part * b.y)
  spec (inner, outer) = (outline.band.inner * (part + rest), outline.band.outer * (part + rest))
  claim inner * inner <= x * x + y * y <= outer * outer

  spec (low, high) =
    (outline.band.inner * outline.band.inner, outline.band.outer * outline.band.outer)
  spec (aa, ab, bb) = (a.x * a.x + a.y * a.y, a.x * b.x + a.y * b.y, b.x * b.x + b.y * b.y)

  // The point's squared distance is a weighted mean of the three products, which are all in range.
  prove x * x + y * y == rest * rest * aa + 2 * rest * part * ab + part * part * bb
  mul_monotonic(low, aa, rest * rest)
  mul_monotonic(low, ab, 2 * rest * part)
  mul_monotonic(low, bb, part * part)
  mul_monotonic(aa, high, rest * rest)
  mul_monotonic(ab, high, 2 * rest * part)
  mul_monotonic(bb, high, part * part)
}
