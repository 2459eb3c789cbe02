import ../physics/energy { Energy }
import ../physics/particle { Heading, Momentum }
import ../samples { launched }

fn orbit_of(energy: Energy, momentum: Momentum, heading: Heading = :inward) -> Orbit {
  Orbit(launched(energy, momentum, heading: heading), 5)
}

test "each way of ending up in a class has its own reason" {
  expect reason(orbit_of(0.97, 400_000))
    == "The barrier turns it back, and it lacks the energy to leave."
  expect reason(orbit_of(1.01, 500_000))
    == "The barrier turns it back, and it has the energy to leave."
  expect reason(orbit_of(1.01, 500_000, heading: :outward))
    == "It starts outward with the energy to leave, and never turns."
  expect reason(orbit_of(1.01, 400_000)) == "It has the energy to clear the barrier."
  expect reason(orbit_of(0.99, 380_000, heading: :outward))
    == "It lacks the energy to leave, and comes back. It has the energy to clear the barrier."
}

test "a particle at both borders is told of both" {
  expect border(orbit_of(1.0, 400_000))
    == "Its energy is within 0.0005 of both the barrier's peak and the escape energy."
  expect border(orbit_of(0.97, 400_000)) is none
}

test "a particle that's just short of a barrier is told so" {
  expect border(Orbit(launched(0.94281, 346_410, radius: 6), 5))
    == "Its angular momentum is within 0.0005 M of a border."
}
