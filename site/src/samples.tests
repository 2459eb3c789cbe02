// Particles and orbits for other files' tests.
import ./model/grid { home, survey }
import ./physics/energy { Energy, FineEnergy, from_steps }
import ./physics/orbit { Orbit }
import ./physics/particle { Heading, Launch, Momentum, Particle, Radius, least_to_start, real }
import ./physics/potential { level, peak_radius }

pub fn launched(
  energy: Energy,
  momentum: Momentum,
  radius: Radius = 12,
  heading: Heading = :inward,
) -> Particle {
  Particle.launched(energy, momentum, Launch { radius, heading }) else panic("it can't start there")
}

// Particles all over the range that the page allows, and more closely where the classes meet.
pub fn spread(launch: Launch) -> List<Particle> {
  energies: List<Int> = [
    82_000, 93_000, 94_500, 95_500, 96_400, 97_300, 98_200, 99_100, 99_900, 100_000, 100_100,
    102_000, 115_000, 140_000,
  ]
  momenta: List<Momentum> = [
    0, 50_000, 300_000, 346_000, 347_000, 360_000, 375_000, 390_000, 399_000, 401_000, 430_000,
    480_000, 620_000, 900_000,
  ]
  energies.flat_map(
    energy => momenta.filter_map(
      momentum => Particle.launched(from_steps(energy), momentum, launch)
    )
  )
}

// The energy of the barrier's peak, if there's a barrier.
pub fn peak_energy(momentum: Momentum) -> F64? {
  level(real(momentum), try peak_radius(real(momentum)))
}

// The last energy before the peak that a grid can have.
pub fn under_peak(momentum: Momentum) -> Energy {
  peak = peak_energy(momentum) else panic("it has a peak")
  from_steps((peak * 1e5).floor().to_int() else panic("a peak is finite"))
}

// The energies on either side of the barrier's peak, which floats can miss by one.
pub fn beside_peak(momentum: Momentum, heading: Heading = :inward) -> List<Particle> {
  peak = peak_energy(momentum) else panic("it has a peak")
  under = (peak * 1e10).floor().to_int() else panic("a peak is finite")
  [under - 1, under, under + 1, under + 2].filter_map(
    units => Particle.launched(FineEnergy.units(units), momentum, Launch { radius: 6, heading })
  )
}

// The particles that ten decimals make hardest to draw.
pub fn finest(heading: Heading) -> List<Particle> {
  // The widest, which reach 10,000 million M, and the slowest to escape.
  beside_one: List<Energy> = [0.9999999999, 1.0000000001]
  wide = [0, 399_999, 400_000, 400_001, 440_000, 900_000].flat_map(
    momentum => beside_one.map(e => launched(e, momentum, 40, heading))
  )

  // The peaks that are nearest to an energy, and the lowest of all.
  whirling = [346_411, 346_444, 346_474, 347_345, 376_390, 391_828, 628_745, 635_029].flat_map(
    momentum => beside_peak(momentum, heading)
  )

  // The roundest of all has 0.0023% between its turning points.
  round = [
    launched(0.9689624973, 433_011, 15, heading),
    launched(0.9856658149, 610_659, 34, heading),
    launched(0.9449111826, 350_000, 7, heading),
  ]

  // These linger at 6 M, just short of having a barrier.
  lingering = [346_409, 346_410].map(l => launched(least_to_start(l, 6), l, 6, heading))
  wide + whirling + round.list() + lingering.list()
}

// The orbits that the page opens with. Figures that tests expect of them were worked out by a
// separate program, which found turning points by bisection and rotations by quadrature.
pub fn home_orbits(heading: Heading = :inward) -> List<Orbit> {
  survey(home, Launch { radius: 12, heading }, 5)
}

pub fn is_about(found: F64?, expected: F64, tolerance: F64 = 1e-9) -> Bool {
  found is some(value) and value.is_near(expected, tolerance)
}
