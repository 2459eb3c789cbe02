// Orbits that nearly close. One that goes round p times in q laps comes back to its start, having
// drawn q petals.

pub const most_petals = 6
pub type Petals = Int where 1 <= it <= most_petals

// A rotation is counted in millionths of a turn.
pub const full_turn = 1_000_000
pub type Rotation = Int where 0 <= it <= 1000 * full_turn

// How many degrees an orbit may miss its start by, and still count as closed.
pub type Tolerance = Int where 1 <= it <= 10

pub data Shape { petals: Petals, turns: Int }

// `miss` is the angle by which it fails to close, in millionths of a turn.
pub data Flower { shape: Shape, miss: Int }

// How far from a whole number of turns the orbit is after this many laps.
spec fn miss_after(laps: Int, rotation: Int) -> Int {
  over = laps * rotation % full_turn
  min(over, full_turn - over)
}

spec fn closes(laps: Int, rotation: Int, tolerance: Int) -> Bool {
  miss_after(laps, rotation) * 360 <= tolerance * full_turn
}

// The flower with the fewest petals that an orbit with this rotation per lap nearly draws.
pub fn flower(rotation: Rotation, tolerance: Tolerance) -> Flower? {
  claim if result is some(found) {
    closes(found.shape.petals, rotation, tolerance)
      and found.miss == miss_after(found.shape.petals, rotation)
      and found.miss == (found.shape.petals * rotation - found.shape.turns * full_turn).abs()
  }

  claim every laps in 1..=most_petals {
    if closes(laps, rotation, tolerance) { result is some(found) and found.shape.petals <= laps }
  }

  for petals in 1..=most_petals {
    invariant every laps in 1..petals { not closes(laps, rotation, tolerance) }

    turns = (petals * rotation + full_turn / 2) / full_turn
    miss = (petals * rotation - turns * full_turn).abs()
    if miss * 360 <= tolerance * full_turn {
      return Flower { shape: Shape { petals, turns }, miss }
    }
  }

  none
}

pub fn Flower.miss_in_degrees(self) -> F64 { F64(@miss) * 360.0 / F64(full_turn) }

// Levin and Perez-Giz's name for a closed orbit: its zooms, its whirls, and how many petals it
// steps on by in each lap.
pub fn Shape.taxonomy(self) -> Text { "({@petals}, {@turns / @petals - 1}, {@turns % @petals})" }

pub fn Shape.text(self) -> Text {
  "{@petals.with_noun("petal", "petals")}, {@turns.with_noun("turn", "turns")}"
}

expect flower(1_500_000, 1) == Flower { shape: Shape { petals: 2, turns: 3 }, miss: 0 }
expect flower(1_666_000, 1) == Flower { shape: Shape { petals: 3, turns: 5 }, miss: 2000 }

// Two laps of 1.504 turns miss by 2.88°, and no fraction with small terms is near the golden ratio.
expect flower(1_504_000, 2) is none and flower(1_504_000, 3) is not none
expect flower(1_618_034, 10) is none

expect Shape { petals: 3, turns: 8 }.taxonomy() == "(3, 1, 2)"
expect Shape { petals: 1, turns: 2 }.text() == "1 petal, 2 turns"
