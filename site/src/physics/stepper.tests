// A plain model of the motion for other files' tests. It steps the geodesic equation through
// proper time, and knows nothing of barriers or of the cubic's roots.
import ./energy { real_energy }
import ./particle { Particle, real }

pub data Motion { radius: F64, speed: F64, angle: F64 = 0.0 }

pub fn start(particle: Particle) -> Motion {
  (e, l, r) = (real_energy(particle.energy), real(particle.momentum), F64(particle.launch.radius))
  speed = max(e * e - (1.0 - 2.0 / r) * (1.0 + l * l / (r * r)), 0.0).sqrt()
  Motion { radius: r, speed: if particle.launch.heading == :inward { -speed } else { speed } }
}

fn Motion.rates(self, l: F64) -> Motion {
  r = @radius
  pull = -1.0 / r.powi(2) + l * l / r.powi(3) - 3.0 * l * l / r.powi(4)
  Motion { radius: @speed, speed: pull, angle: l / (r * r) }
}

fn Motion.plus(self, rates: Motion, time: F64) -> Motion {
  Motion {
    radius: @radius + rates.radius * time,
    speed: @speed + rates.speed * time,
    angle: @angle + rates.angle * time,
  }
}

// One Runge-Kutta step.
pub fn Motion.after(self, time: F64, particle: Particle) -> Motion {
  l = real(particle.momentum)
  first = @rates(l)
  second = @plus(first, time / 2.0).rates(l)
  third = @plus(second, time / 2.0).rates(l)
  fourth = @plus(third, time).rates(l)
  @plus(first, time / 6.0).plus(second, time / 3.0).plus(third, time / 3.0).plus(fourth, time / 6.0)
}

// A time in which the particle moves by about this share of its radius.
pub fn Motion.time_step(self, share: F64) -> F64 {
  share * @radius / (@speed.abs() + (1.0 / @radius).sqrt())
}

pub type Ending = fell | left | stayed

// What happened, with the radius and the angle of each of the first three turns.
pub data Flight { ending: Ending, turns: List<Motion> }

pub fn fly(particle: Particle) -> Flight {
  var now = start(particle), turns = List<Motion>()
  while turns.size < 3 {
    if now.radius < 2.0 { return Flight { ending: :fell, turns } }
    if now.radius > 1e6 { return Flight { ending: :left, turns } }

    time = now.time_step(0.004)
    next = now.after(time, particle)
    if (now.speed < 0.0) != (next.speed < 0.0) {
      turns.push(now.after(time * now.speed / (now.speed - next.speed), particle))
    }

    now = next
  }

  Flight { ending: :stayed, turns }
}
