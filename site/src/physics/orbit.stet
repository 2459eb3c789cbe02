// A particle with all that the atlas knows about it.
import ./barrier { barrier }
import ./energy { EnergySteps, real_in_steps }
import ./fate { Fate, fate, is_borderline }
import ./floats { is_rounded, rounded }
import ./flower { Flower, Rotation, Tolerance, flower, full_turn }
import ./particle { Particle }
import ./potential { energy_from_peak }
import ./rotation { rotation_per_lap }
import ./turning { closest_approach, farthest_reach }

// Turning points and rotations are kept just as they're shown, so a brush takes in exactly the
// particles whose figures are within it.
pub type Thousandths = Int

pub fn in_thousandths(value: F64) -> Thousandths { rounded(value, 1000) }

pub type Orbit {
  pub readonly particle: Particle,
  pub readonly fate: Fate,
  pub readonly is_borderline: Bool,
  pub readonly closest: Thousandths?,
  pub readonly rotation: Thousandths?,
  pub readonly flower: Flower?,
  pub readonly from_peak: EnergySteps,
}
  claim @fate == fate(@particle) and @is_borderline == is_borderline(@particle)

  // The closest approach is within 0.0005 M of both ends of the step in which the particle turns.
  claim match closest_approach(@particle) {
    some(turn) =>
      @closest is some(shown) and shown * 100 - 50 <= turn.low and turn.low + 1 <= shown * 100 + 50
    none => @closest is none
  }

  // Just the particles that finish laps have a rotation, and only they can be flowers.
  claim (@rotation is not none)
    == (@fate == :orbiting and barrier(@particle.energy, @particle.momentum) != :crest)
  claim if @flower is not none { @rotation is not none }
  claim if rotation_per_lap(@particle) is some(turns) {
    @rotation is some(shown) and is_rounded(turns, 1000, shown)
  }

// Whether the orbit is marked with just the flower, if any, that its particle draws.
pub spec fn Orbit.is_judged_at(self, tolerance: Tolerance) -> Bool {
  opaque

  turns = rotation_per_lap(@particle) else return @flower is none
  rotation = Rotation.of(rounded(turns, full_turn)) else return false
  @flower == flower(rotation, tolerance)
}

pub fn Orbit.new(particle: Particle, tolerance: Tolerance) -> Orbit {
  claim result.particle == particle and result.is_judged_at(tolerance)

  turns = rotation_per_lap(particle)
  Orbit {
    particle,
    fate: fate(particle),
    is_borderline: is_borderline(particle),
    closest: closest_approach(particle).map(turn => (turn.low + 50) / 100),
    rotation: turns.map(in_thousandths),
    flower: if turns is some(count) { flower(rounded(count, full_turn), tolerance) } else { none },
    from_peak: rounded(real_in_steps(energy_from_peak(particle)), 1),
  }
}

// No brush needs this, so it isn't kept, and a survey doesn't pay for finding it.
pub fn Orbit.farthest(self) -> Thousandths? {
  farthest_reach(@particle).map(turn => in_thousandths(turn.radius))
}

// No two particles of one grid have the same id.
pub fn Orbit.id(self) -> Text { "{@particle.energy.units}/{@particle.momentum}" }
