// Text for the `d` of an SVG path.

pub data Spot { x: F64, y: F64 }

pub fn Spot.text(self) -> Text { "{@x.round_to(2)} {@y.round_to(2)}" }

pub fn line(spots: [Spot]) -> Text {
  if spots.is_empty() { return "" }
  "M" + spots.map(spot => spot.text()).join("L")
}

// Each of these lines has no length, so a round or square cap draws it as a dot.
pub fn dots(spots: [Spot]) -> Text { spots.map(spot => "M{spot.text()}h0").join("") }

expect line([Spot { x: 1.0, y: 2.5 }, Spot { x: -3.126, y: 0.0 }]) == "M1 2.5L-3.13 0"
expect line([]) == "" and dots([Spot { x: 1.0, y: 2.0 }]) == "M1 2h0"
