// Particles and orbits for other files' tests.
import ./model/grid { home, survey }
import ./physics/orbit { Orbit }
import ./physics/particle { Energy, Heading, Launch, Momentum, Particle, Radius, from_steps }

pub fn launched(
  energy: Energy,
  momentum: Momentum,
  radius: Radius = 12,
  heading: Heading = :inward,
) -> Particle {
  Particle.launched(energy, momentum, Launch { radius, heading }) else panic("it can't start there")
}

// Particles all over the range that the page allows, and more closely where the classes meet.
pub fn spread(launch: Launch) -> List<Particle> {
  energies: List<Int> = [
    82_000, 93_000, 94_500, 95_500, 96_400, 97_300, 98_200, 99_100, 99_900, 100_000, 100_100,
    102_000, 115_000, 140_000,
  ]
  momenta: List<Momentum> = [
    0, 50_000, 300_000, 346_000, 347_000, 360_000, 375_000, 390_000, 399_000, 401_000, 430_000,
    480_000, 620_000, 900_000,
  ]
  energies.flat_map(
    energy => momenta.filter_map(
      momentum => Particle.launched(from_steps(energy), momentum, launch)
    )
  )
}

// The orbits that the page opens with. Figures that tests expect of them were worked out by a
// separate program, which found turning points by bisection and rotations by quadrature.
pub fn home_orbits(heading: Heading = :inward) -> List<Orbit> {
  survey(home, Launch { radius: 12, heading }, 5)
}
