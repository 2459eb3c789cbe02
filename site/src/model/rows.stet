// Orbits as rows of a table, and of a CSV file.
import fields
import ../physics/energy { Energy }
import ../physics/orbit { Orbit }
import ../physics/particle { Conditions, Momentum }
import ../physics/turning { farthest_reach }
import ./energy_text { write_energy }
import ./measure { Measure }
import ./periodic { Tile }

pub data Row {
  energy: Energy,
  momentum: Momentum,
  class: Text,
  closest: F64?,
  farthest: F64?,
  rotation: F64?,
  petals: Int?,
  borderline: Bool,
}

pub Row is fields.Fields

pub fn Row.new(orbit: Orbit) -> Row {
  Row {
    energy: orbit.particle.energy,
    momentum: orbit.particle.momentum,
    class: orbit.fate.label,
    closest: orbit.closest.map(value => Measure.closest.real(value)),
    farthest: farthest_reach(orbit.particle).map(turn => turn.radius.round_to(3)),
    rotation: orbit.rotation.map(value => Measure.rotation.real(value)),
    petals: orbit.flower?.shape.petals,
    borderline: orbit.is_borderline,
  }
}

pub fn Row.conditions(self) -> Conditions { Conditions { energy: @energy, momentum: @momentum } }

const heading = "energy,angular_momentum,launch_radius,heading,class,borderline,closest_approach,farthest_reach,turns_per_lap,petals"

// Every field is a number or a plain word, so none needs quoting.
pub fn to_csv(orbits: [Orbit]) -> Text {
  var text = "{heading}\n"
  for orbit in orbits {
    (row, launch) = (Row(orbit), orbit.particle.launch)
    text.add("{write_energy(row.energy)},{Measure.momentum.number(row.momentum)},")
    text.add("{launch.radius},{launch.heading.name},{orbit.fate.name},{row.borderline},")
    text.add("{field(row.closest)},{field(row.farthest)},{field(row.rotation)},")
    text.add("{field(row.petals.map(count => F64(count)))}\n")
  }

  text
}

const tile_heading =
  "petals,turns,energy,angular_momentum,closest_approach,farthest_reach,borderline"

pub fn tiles_to_csv(tiles: [Tile]) -> Text {
  var text = "{tile_heading}\n"
  for tile in tiles {
    text.add("{tile.shape.petals},{tile.shape.turns},")
    text.add("{write_energy(tile.energy)},{Measure.momentum.number(tile.momentum)},")
    text.add("{field(tile.closest.round_to(3))},{field(tile.farthest.round_to(3))},")
    text.add("{tile.is_borderline}\n")
  }

  text
}

fn field(value: F64?) -> Text { value.map(number => number.without_exponent()) else "" }
