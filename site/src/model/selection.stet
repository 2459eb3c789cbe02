// Which orbits the brushes and switches pick out, and how many of each class that is.
import ../physics/energy { in_steps }
import ../physics/fate { Fate }
import ../physics/orbit { Orbit }
import ./measure { Measure }
import ./span { Span }

pub data Filter {
  energy: Span? = none,
  momentum: Span? = none,
  closest: Span? = none,
  rotation: Span? = none,
  hidden: List<Fate> = [],
  only_flowers: Bool = false,
  only_borderline: Bool = false,
}

pub fn Filter.brush(self, measure: Measure) -> Span? {
  match measure {
    :energy => @energy
    :momentum => @momentum
    :closest => @closest
    :rotation => @rotation
  }
}

pub fn Filter.set_brush(edit self, measure: Measure, brush: Span?) {
  claim every other: Measure {
    @brush(other) == if other == measure { brush } else { (old self).brush(other) }
  }

  match measure {
    :energy => @energy = brush
    :momentum => @momentum = brush
    :closest => @closest = brush
    :rotation => @rotation = brush
  }
}

pub fn Filter.set_shown(edit self, fate: Fate, is_shown: Bool) {
  @hidden = Fate.all.filter(other => if other == fate { not is_shown } else { @hidden.has(other) })
}

fn passes(brush: Span?, value: Int?) -> Bool {
  span = brush else return true
  value is some(number) and span.has(number)
}

fn Filter.accepts(self, orbit: Orbit) -> Bool {
  passes(@energy, in_steps(orbit.particle.energy))
    and passes(@momentum, orbit.particle.momentum)
    and passes(@closest, orbit.closest)
    and passes(@rotation, orbit.rotation)
    and not @hidden.has(orbit.fate)
    and (not @only_flowers or orbit.flower is not none)
    and (not @only_borderline or orbit.is_borderline)
}

// An orbit that has no value for a measure is outside every brush on it.
pub spec fn is_wanted(orbit: Orbit, filter: Filter) -> Bool {
  is_under_brushes = every measure: Measure {
    if filter.brush(measure) is some(span) {
      measure.read(orbit) is some(value) and span.low <= value <= span.high
    }
  }

  is_switched_off = filter.hidden.has(orbit.fate)
    or (filter.only_flowers and orbit.flower is none)
    or (filter.only_borderline and not orbit.is_borderline)
  is_under_brushes and not is_switched_off
}

pub fn select(orbits: [Orbit], filter: Filter) -> List<Orbit> {
  claim result == orbits.filter(orbit => is_wanted(orbit, filter))

  orbits.filter(orbit => filter.accepts(orbit))
}

// Flowers and borderline cases are marks, and each such orbit is counted in its class too.
pub data Tally {
  orbiting: Int = 0,
  escaping: Int = 0,
  falling: Int = 0,
  flowers: Int = 0,
  borderline: Int = 0,
}

pub fn Tally.count(self, fate: Fate) -> Int {
  match fate {
    :orbiting => @orbiting
    :escaping => @escaping
    :falling => @falling
  }
}

pub fn Tally.total(self) -> Int { @orbiting + @escaping + @falling }

pub fn Tally.add(edit self, orbit: Orbit) {
  match orbit.fate {
    :orbiting => @orbiting += 1
    :escaping => @escaping += 1
    :falling => @falling += 1
  }

  if orbit.flower is not none { @flowers += 1 }
  if orbit.is_borderline { @borderline += 1 }
}

pub fn tally(orbits: [Orbit]) -> Tally {
  claim result.orbiting + result.escaping + result.falling == orbits.size
  claim result.total() == orbits.size
  claim every fate: Fate {
    result.count(fate) == orbits.count(orbit => orbit.fate == fate)
  }

  claim result.flowers == orbits.count(orbit => orbit.flower is not none)
  claim result.borderline == orbits.count(orbit => orbit.is_borderline)

  var counts = Tally {}
  for orbit in orbits { counts.add(orbit) }
  counts
}
