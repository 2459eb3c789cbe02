// What the page says about an orbit.
import ./measure { Measure }
import ./orbit { Orbit }

pub fn title(orbit: Orbit) -> Text {
  if orbit.flower is some(flower) { flower.shape.text() } else { orbit.fate.label }
}

pub fn start(orbit: Orbit) -> Text {
  "E {Measure.energy.number(orbit.particle.energy)} · L {Measure.momentum.number(orbit.particle.momentum)}"
}
