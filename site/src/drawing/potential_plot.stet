// Where things go in the chart of the effective potential. Radius runs across on a logarithmic
// scale from the horizon, and both ways the chart is 100 units long.
import ../model/decimal_text { write_decimal }
import ../model/ticks { Tick, round_values }
import ../physics/energy { real_energy }
import ../physics/particle { Particle, real }
import ../physics/potential { horizon, level, peak_radius }
import ../physics/track { Track }
import ./svg { Spot }

pub type PotentialPlot { momentum: F64, farthest: F64, lowest: F64, highest: F64 }

// The chart takes in the well that the particle crosses, and the peak too unless that's far above.
pub fn PotentialPlot.new(particle: Particle, track: Track) -> PotentialPlot {
  (energy, momentum) = (real_energy(particle.energy), real(particle.momentum))
  peak = peak_radius(momentum) else 5.0
  outside = track.points.filter(point => point.radius >= peak)
  floor = outside.map(point => level(momentum, point.radius)).min() else energy
  depth = max(energy - floor, 0.002)
  ceiling = level(momentum, peak).clamp(energy, energy + 3.0 * depth)
  room = 0.25 * max(ceiling - floor, depth)
  PotentialPlot {
    momentum,
    farthest: 1.7 * track.outer,
    lowest: floor - room,
    highest: ceiling + room,
  }
}

pub fn PotentialPlot.spot(self, radius: F64, energy: F64) -> Spot {
  Spot {
    x: 100.0 * (radius / horizon).ln() / (@farthest / horizon).ln(),
    y: 100.0 * (@highest - energy) / (@highest - @lowest),
  }
}

// The potential, closed along the chart's bottom so that it can be filled.
pub fn PotentialPlot.outline(self) -> Text {
  curve = List.filled_by(301, i => {
    radius = horizon * (@farthest / horizon).pow(F64(i) / 300.0)
    spot = @spot(radius, level(@momentum, radius))
    Spot { x: spot.x, y: spot.y.clamp(-20.0, 120.0) }
  })

  "{svg.line(curve)}H110V120z"
}

pub fn PotentialPlot.radius_ticks(self) -> List<Tick> {
  radii: List<Int> = if @farthest < 300.0 {
    [2, 5, 10, 20, 50, 100, 200]
  } else if @farthest < 200_000.0 {
    [2, 10, 100, 1000, 10_000, 100_000]
  } else {
    [2, 1000, 1_000_000, 1_000_000_000]
  }

  ticks = radii.map(radius => Tick { at: @spot(F64(radius), 0.0).x / 100.0, label: "{radius}" })
  ticks.filter(tick => tick.at < 0.96)
}

pub fn PotentialPlot.energy_ticks(self) -> List<Tick> {
  [low, high] = [@lowest, @highest].map(energy => (energy * 1e4).to_int_clamped()) else return []
  round_values(low + 1, high, 4).map(count => {
    energy = F64(count) / 1e4
    Tick { at: 1.0 - @spot(horizon, energy).y / 100.0, label: write_decimal(count, 4) }
  })
}
