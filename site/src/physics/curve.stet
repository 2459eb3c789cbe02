// A particle's motion as a function of a phase that runs smoothly through its turning points.
//
// The depth u = 1/r comes from a formula, and only the angle and the time are added up. So however
// long a path is, no error can build up and carry it over the barrier.
import ./barrier { real_excess }
import ./particle { Particle, real }
import ./roots { Roots, lone_root, roots }

// A `swing` is between two roots, with the outer one at phase 0 and the inner one at π. A `dive`
// has only an outer root, which is at phase 0. Both are heading outward just before phase 0.
type Kind = swing(Roots) | dive(Dive)

// With its root divided out, a dive's cubic is 2L²·(u − middle)² + least. Just over the peak,
// `least` is too small to survive a subtraction, so it comes from the exact discriminant.
data Dive { root: F64, middle: F64, least: F64 }

fn Dive.new(particle: Particle) -> Dive {
  (root, l) = (lone_root(particle), real(particle.momentum))
  slope = 2.0 + l * l * root * (6.0 * root - 2.0)
  least = real_excess(particle.energy, particle.momentum) / (864.0 * slope * slope)
  Dive { root, middle: 0.25 - root / 2.0, least }
}

pub type Curve { kind: Kind, momentum: F64 }

pub fn Curve.new(particle: Particle) -> Curve {
  kind: Kind = if roots(particle) is some(found) { :swing(found) } else { :dive(Dive(particle)) }

  Curve { kind, momentum: real(particle.momentum) }
}

pub fn Curve.depth(self, phase: F64) -> F64 {
  match @kind {
    :swing(ends) => ends.outer + (ends.inner - ends.outer) * (phase / 2.0).sin().powi(2)
    :dive(dive) => dive.root + phase * phase
  }
}

// The first phase from 0 on at which the particle is at this depth.
pub fn Curve.phase_at(self, depth: F64) -> F64 {
  match @kind {
    :swing(ends) =>
      2.0 * max(depth - ends.outer, 0.0).sqrt().atan2(max(ends.inner - depth, 0.0).sqrt())
    :dive(dive) => max(depth - dive.root, 0.0).sqrt()
  }
}

// How fast the angle and the particle's own time grow with the phase.
fn Curve.rates(self, phase: F64) -> (F64, F64) {
  (u, l) = (@depth(phase), @momentum)
  pace = match @kind {
    :swing(ends) => 1.0 / (l * (2.0 * (ends.beyond - u)).sqrt())
    :dive(dive) => 2.0 / (2.0 * (l * (u - dive.middle)).powi(2) + dive.least).sqrt()
  }

  (l * pace, pace / (u * u))
}

// The angle and the time from one phase to another that's near it, by Gauss's three-point rule.
// Simpson's takes as many points, but would leave the clock's eighth digit wrong.
pub fn Curve.advance(self, from: F64, to: F64) -> (F64, F64) {
  (center, half) = ((from + to) / 2.0, (to - from) / 2.0)
  offset = half * 0.6.sqrt()
  (first, middle, last) = (@rates(center - offset), @rates(center), @rates(center + offset))
  (
    half * (5.0 * (first.0 + last.0) + 8.0 * middle.0) / 9.0,
    half * (5.0 * (first.1 + last.1) + 8.0 * middle.1) / 9.0,
  )
}
