import ../samples { launched, peak_energy, spread }
import ./energy { from_steps }
import ./particle { Launch, most_momentum }
import ./stepper

// At r = 12 with L = 4, the potential is 25/27, whose root is 0.96225044864….
expect Particle.launched(0.9622504486, 400_000, Launch { radius: 12, heading: :inward }) is none
expect fate(launched(0.9622504487, 400_000)) == :orbiting

test "the class is what happens when the motion is stepped through" {
  launch = Launch { radius: each(6, 12, 40), heading: each(:inward, :outward) }
  for particle in spread(launch) {
    expected: Fate = match stepper.fly(particle).ending {
      :fell => :falling
      :left => :escaping
      :stayed => :orbiting
    }

    expect (particle, fate(particle)) == (particle, expected)
  }
}

test "all three classes meet at E = 1 and L = 4" {
  expect fate(launched(0.99999, 400_000)) == :orbiting
  expect fate(launched(1.0, 400_001)) == :escaping
  expect fate(launched(1.00001, 400_000)) == :falling
  expect fate(launched(1.0, 399_999)) == :falling
}

test "a particle that's exactly at the peak winds onto it, unless it's already leaving" {
  expect barrier(1.0, 400_000) == :crest
  expect fate(launched(1.0, 400_000)) == :orbiting
  expect fate(launched(1.0, 400_000, heading: :outward)) == :escaping
  expect is_borderline(launched(1.0, 400_000, heading: each(:inward, :outward)))
}

test "the margin reaches 0.0005 each way from the escape energy" {
  marked =
    [99_949, 99_950, 100_049, 100_050].map(e => is_borderline(launched(from_steps(e), 450_000)))
  expect marked == [false, true, true, false]
}

test "the peak and both margins are exact to the tenth decimal" {
  // With L = 3.9 the peak is at E = 0.98774587690010….
  expect fate(launched(0.9877458769, 390_000)) == :orbiting
  expect fate(launched(0.987745877, 390_000)) == :falling
  by_peak: List<Energy> = [0.9872458769, 0.987245877, 0.9882458769, 0.988245877]
  expect by_peak.map(e => is_borderline(launched(e, 390_000))) == [false, true, true, false]
  by_one: List<Energy> = [0.9994999999, 0.9995, 1.0004999999, 1.0005]
  expect by_one.map(e => is_borderline(launched(e, 450_000))) == [false, true, true, false]
}

test "a particle is classed rightly when it's nearer to the peak than a float can tell" {
  // These are 8e-18 under the peak and 3e-16 over it.
  expect fate(launched(1.3506409174, 628_745)) == :escaping
  expect fate(launched(1.3612807844, 635_029)) == :falling
}

test "the margin reaches 0.0005 each way from the peak" {
  // With L = 3.8 the peak is at E = 0.976037….
  marked =
    [97_553, 97_554, 97_653, 97_654].map(e => is_borderline(launched(from_steps(e), 380_000)))
  expect marked == [false, true, true, false]
}

test "a particle is marked if a little more angular momentum would keep it in orbit" {
  // The barrier appears at L = √12 = 3.464101…, so no change of energy alone would save these.
  expect fate(launched(0.94284, 346_455, radius: 6)) == :orbiting
  expect fate(launched(0.94284, 346_410, radius: 6)) == :falling
  expect is_borderline(launched(0.94284, 346_410, radius: 6))

  // This is as near as a grid can come to the innermost stable circular orbit.
  expect is_borderline(launched(0.94281, 346_410, radius: 6, heading: each(:inward, :outward)))
}

test "the margin reaches 0.0005 M below the angular momentum at which the barrier appears" {
  marked = [346_360, 346_361].map(l => is_borderline(launched(0.9428, l, radius: 6)))
  expect marked == [false, true]
}

test "a threshold that makes no difference isn't a border" {
  expect not is_borderline(launched(1.0, 300_000))
  expect is_borderline(launched(1.0, 300_000, heading: :outward))

  // With L = 5 the peak is at E = 1.141591….
  expect is_borderline(launched(1.14159, 500_000))
  expect not is_borderline(launched(1.14159, 500_000, heading: :outward))
}

test "a particle that's exactly 0.0005 under the peak is marked, though the tie itself orbits" {
  expect is_borderline(launched(0.9995, 400_000)) and not is_borderline(launched(0.99949, 400_000))
}

// ties_are_exact proves that a tie is a real one. This finds that there's just the one.
test "E = 1 and L = 4 is the only tie with the peak" {
  var ties = List<(FineEnergy, Int)>()
  for momentum in 0..=most_momentum {
    peak = peak_energy(momentum) else continue
    nearest = FineEnergy.units((peak * 1e10).round().to_int_clamped())
    if barrier(nearest, momentum) == :crest { ties.push((nearest, momentum)) }
  }

  expect ties == [(1.0, 400_000)]
}
