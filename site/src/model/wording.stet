// What the page says about an orbit.
import ../physics/barrier { barrier }
import ../physics/fate {
  energy_margin, is_near_escape, is_near_in_momentum, is_near_peak, momentum_margin,
}
import ../physics/orbit { Orbit }
import ../physics/particle { Particle, least_radius, most_radius, real }
import ../physics/potential { peak_radius }
import ../physics/track { Point }
import ./decimal_text { write_thousandths }
import ./energy_text { write_energy }
import ./measure { Measure }
import ./periodic { ExactOrbit, Family }

pub fn title(orbit: Orbit) -> Text {
  if orbit.flower is some(flower) { flower.shape.text() } else { orbit.fate.label }
}

pub fn start(orbit: Orbit) -> Text {
  energy = write_energy(orbit.particle.energy)
  "E {energy} · L {Measure.momentum.number(orbit.particle.momentum)}"
}

// Why the orbit is in its class.
pub fn reason(orbit: Orbit) -> Text {
  particle = orbit.particle
  match (orbit.fate, particle.launch.heading) {
    (:orbiting, _) if barrier(particle.energy, particle.momentum) == :crest =>
      "It winds for ever onto the unstable circular orbit."
    (:orbiting, _) => "The barrier turns it back, and it lacks the energy to leave."
    (:escaping, :inward) => "The barrier turns it back, and it has the energy to leave."
    (:escaping, :outward) => "It starts outward with the energy to leave, and never turns."
    (:falling, :inward) => why_it_falls(particle)
    (:falling, :outward) => "It lacks the energy to leave, and comes back. {why_it_falls(particle)}"
  }
}

fn why_it_falls(particle: Particle) -> Str {
  if peak_radius(real(particle.momentum)) is none {
    "It has too little angular momentum to raise a barrier."
  } else {
    "It has the energy to clear the barrier."
  }
}

// Which border the orbit is near, if it's borderline.
pub fn border(orbit: Orbit) -> Text? {
  claim (result is not none) == orbit.is_borderline

  (e, l, heading) = (orbit.particle.energy, orbit.particle.momentum, orbit.particle.launch.heading)
  near = match (is_near_peak(e, l, heading), is_near_escape(e, l, heading)) {
    (true, true) => "both the barrier's peak and the escape energy"
    (true, false) => "the barrier's peak"
    (false, true) => "the escape energy"
    (false, false) if is_near_in_momentum(e, l, heading) => return "Its angular momentum is within {Measure.momentum.with_unit(momentum_margin)} of a border."
    (false, false) => return none
  }

  "Its energy is within {write_energy(energy_margin)} of {near}."
}

pub fn clock(now: Point) -> Text {
  "τ {length(now.time, places: 0, digits: 3)} · r {length(now.radius, places: 1, digits: 5)}"
}

// A time or a radius along a path. The widest orbits' are too long to write out to `places`
// decimals, so they get `digits` significant digits and an exponent.
fn length(value: F64, places: Int, digits: Int) -> Text {
  text = value.to_fixed(places)
  if text.size <= 9 { return "{text} M" }
  power = value.log10().floor()
  "{(value / 10.0.pow(power)).to_fixed(digits - 1)}e{power} M"
}

pub data Fact { key name: Text, value: Text }

pub fn facts(orbit: Orbit) -> List<Fact> {
  farthest = orbit.farthest().map(radius => "{write_thousandths(radius)} M")
  var found: List<Fact> = [
    Fact { name: "Closest approach", value: figure(orbit, :closest) },
    Fact { name: "Farthest reach", value: farthest else "None" },
    Fact { name: "Rotation per lap", value: figure(orbit, :rotation) },
  ]
  if orbit.flower is some(flower) {
    found.push(Fact { name: "Misses closing by", value: "{flower.miss_in_degrees().to_fixed(1)}°" })
    found.push(Fact { name: "Zooms, whirls, vertex", value: flower.shape.taxonomy() })
  }

  found
}

fn figure(orbit: Orbit, measure: Measure) -> Text {
  measure.read(orbit).map(value => measure.with_unit(value)) else "None"
}

pub fn need(family: Family) -> Text {
  (low, high) = (family.momenta.low, family.momenta.high)
  "needs L from {Measure.momentum.number(low)} to {Measure.momentum.number(high)}"
}

pub fn why_unreachable(exact: ExactOrbit) -> Text {
  reach = "from {write_thousandths(exact.closest)} to {write_thousandths(exact.farthest)} M"
  "It runs {reach}, so it can't start at any whole radius from {least_radius} to {most_radius} M."
}
