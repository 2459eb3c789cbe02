// Energy, per unit of a particle's mass, and the conversions between its two units.
//
// A particle's energy is a decimal with ten places. The grid and the brushes count whole steps of
// 0.00001 instead. The compiler refuses to mix the two, so each conversion goes through this file.

// Any energy, or the difference between two.
pub type FineEnergy = Decimal(10)

pub type EnergySteps = Int

pub const least_energy: FineEnergy = 0.8
pub const escape_energy: FineEnergy = 1
pub const most_energy: FineEnergy = 1.4

// What a particle may have.
pub type Energy = FineEnergy where least_energy <= it <= most_energy

pub const energy_step: FineEnergy = 0.00001

// Exact formulas multiply energies as whole numbers, by their `units`. This many make 1.
pub const energy_scale = 10_000_000_000

pub fn real_energy(energy: FineEnergy) -> F64 { F64(energy.units) / F64(energy_scale) }

pub fn from_steps(steps: EnergySteps) -> FineEnergy { energy_step * steps }

// The nearest step, with a tie going up.
pub fn in_steps(energy: Energy) -> EnergySteps {
  claim -energy_step <= 2 * (energy - energy_step * result) < energy_step

  (energy.units + energy_step.units / 2) / energy_step.units
}

// These two keep the fraction of a step, to place an energy between the map's rows.
pub fn in_real_steps(energy: Energy) -> F64 { F64(energy.units) / F64(energy_step.units) }
pub fn real_in_steps(energy: F64) -> F64 { energy * F64(energy_scale / energy_step.units) }

expect escape_energy.units == energy_scale and real_energy(0.9688) == 0.9688
expect from_steps(96_880) == 0.9688
expect in_steps(0.9688049999) == 96_880 and in_steps(0.968805) == 96_881
expect in_real_steps(0.968805) == 96_880.5 and real_in_steps(0.5) == 50_000.0
