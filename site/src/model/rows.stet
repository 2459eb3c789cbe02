// Orbits as rows of a table, and of a CSV file.
import fields
import ../physics/energy { Energy }
import ../physics/orbit { Orbit, Thousandths }
import ../physics/particle { Conditions, Momentum }
import ./decimal_text { write_thousandths }
import ./energy_text { write_energy }
import ./measure { Measure }
import ./periodic { ExactOrbit }

pub data Row {
  energy: Energy,
  momentum: Momentum,
  class: Text,
  closest: Thousandths?,
  farthest: Thousandths?,
  rotation: Thousandths?,
  petals: Int?,
  borderline: Bool,
}

pub Row is fields.Fields

pub fn Row.new(orbit: Orbit) -> Row {
  Row {
    energy: orbit.particle.energy,
    momentum: orbit.particle.momentum,
    class: orbit.fate.label,
    closest: orbit.closest,
    farthest: orbit.farthest(),
    rotation: orbit.rotation,
    petals: orbit.flower?.shape.petals,
    borderline: orbit.is_borderline,
  }
}

pub fn Row.conditions(self) -> Conditions { Conditions { energy: @energy, momentum: @momentum } }

const heading = "energy,angular_momentum,launch_radius,heading,class,borderline,closest_approach,farthest_reach,turns_per_lap,petals"

// Every field is a number or a plain word, so none needs quoting.
pub fn to_csv(orbits: [Orbit]) -> Text {
  var text = "{heading}\n"
  for orbit in orbits {
    (row, launch) = (Row(orbit), orbit.particle.launch)
    text.add("{write_energy(row.energy)},{Measure.momentum.number(row.momentum)},")
    text.add("{launch.radius},{launch.heading.name},{orbit.fate.name},{row.borderline},")
    text.add("{field(row.closest)},{field(row.farthest)},{field(row.rotation)},")
    text.add("{row.petals.map(count => "{count}") else ""}\n")
  }

  text
}

const periodic_heading =
  "petals,turns,energy,angular_momentum,closest_approach,farthest_reach,borderline"

pub fn periodic_csv(orbits: [ExactOrbit]) -> Text {
  var text = "{periodic_heading}\n"
  for exact in orbits {
    text.add("{exact.shape.petals},{exact.shape.turns},")
    text.add("{write_energy(exact.energy)},{Measure.momentum.number(exact.momentum)},")
    text.add("{field(exact.closest)},{field(exact.farthest)},")
    text.add("{exact.is_borderline}\n")
  }

  text
}

fn field(figure: Thousandths?) -> Text { figure.map(count => write_thousandths(count)) else "" }
