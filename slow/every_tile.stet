// Makes every tile that the periodic table can have, and checks it against the particle that
// someone gets by typing its E and L. It takes too long for the gate, so run it by hand:
//
//     stet build slow/every_tile.stet && tmp/every_tile
import /site/src/drawing/lens { Lens }
import /site/src/drawing/outline { Outline }
import /site/src/drawing/trail { Trail }
import /site/src/model/energy_text { read_energy, write_energy }
import /site/src/model/periodic { ExactOrbit, periodic_table }
import /site/src/physics/orbit { Orbit }
import /site/src/physics/particle { Launch, Particle, most_momentum }
import /site/src/physics/roots { roots_at }
import /site/src/physics/track { trace }

fn is_true(exact: ExactOrbit) -> Bool {
  energy = read_energy(write_energy(exact.energy)) else return false
  launch = Launch { radius: 12, heading: :inward }
  depths = roots_at(energy, exact.momentum) else return false
  particle = Particle.launched_near(energy, exact.momentum, launch)
    else return (1.0 / depths.inner).ceil() > 1.0 / depths.outer
  orbit = Orbit(particle, 5)

  // A path that crossed a turning point would panic.
  track = trace(orbit)
  for is_squeezed in [false, true] {
    _ = Outline(Trail(track, Lens(track, is_squeezed)))
    _ = Outline(Trail(track, Lens(track, is_squeezed, is_close_up: true)))
  }

  energy == exact.energy
    and orbit.flower is some(found)
    and found.shape == exact.shape
    and found.miss_in_degrees() <= 0.1
    and orbit.closest == exact.closest
    and orbit.farthest() == exact.farthest
}

fn main() -> u8 {
  var count = 0, wrong = 0
  for momentum in 0..=most_momentum {
    for exact in periodic_table(momentum).orbits {
      count += 1
      if is_true(exact) { continue }
      wrong += 1
      Console.print("{exact.shape.text()} is wrong at L = {momentum}e-5")
    }
  }

  Console.print("{wrong} of {count} tiles are wrong")
  if wrong == 0 { 0 } else { 1 }
}
