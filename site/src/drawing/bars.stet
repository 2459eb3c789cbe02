// The bars of a histogram, with the classes stacked in each.
import ../model/axis { Axis }
import ../model/selection { Tally }
import ../physics/fate { Fate }
import ../physics/orbit { Orbit }

spec fn is_in_bin(orbit: Orbit, axis: Axis, index: Int) -> Bool {
  (some(value), some(bin)) = (axis.measure.read(orbit), axis.bins.get(index)) else return false
  bin.low <= value <= bin.high
}

// Each bar has, of each class, the orbits that are in its bin.
spec fn are_counted(counts: [Tally], axis: Axis, orbits: [Orbit]) -> Bool {
  counts.size == axis.bins.size and every index, bar in counts {
    every fate: Fate {
      bar.count(fate) == orbits.count(orbit => orbit.fate == fate and is_in_bin(orbit, axis, index))
    }
  }
}

// The bars add up to the orbits that have the measure.
spec fn add_up(counts: [Tally], axis: Axis, orbits: [Orbit]) -> Bool {
  counts.sum(bar => bar.orbiting + bar.escaping + bar.falling)
    == orbits.count(orbit => axis.measure.read(orbit) is not none)
}

pub fn bars(axis: Axis, orbits: [Orbit]) -> List<Tally> {
  claim are_counted(result, axis, orbits)
  claim add_up(result, axis, orbits)

  var counts = List.filled(axis.bins.size, Tally {})
  for done, orbit in orbits {
    invariant are_counted(counts, axis, orbits[..done])

    value = axis.measure.read(orbit) else continue
    counts[axis.bin_of(value) else panic("an orbit is off its axis")].add(orbit)
  }

  counts
}

pub const chart_height = 100.0

// A bar's height goes by the square root of its count, so that a few rare orbits still show. Its
// classes share that height in proportion.
fn height(count: Int, bar: Tally, tallest: Int) -> F64 {
  chart_height * F64(count) / F64(bar.total() * tallest).sqrt()
}

// The part of each bar that belongs to one class.
pub fn class_outline(counts: [Tally], fate: Fate, tallest: Int) -> Text {
  var outline = ""
  for x, bar in counts {
    if bar.count(fate) == 0 { continue }
    below = Fate.all[..Int(fate)].sum(other => bar.count(other))
    outline.add(block(x, height(below, bar, tallest), height(bar.count(fate), bar, tallest)))
  }

  outline
}

pub fn total_outline(counts: [Tally], tallest: Int) -> Text {
  var outline = ""
  for x, bar in counts {
    if bar.total() > 0 {
      outline.add(block(x, 0.0, height(bar.total(), bar, tallest)))
    }
  }

  outline
}

fn block(x: Int, bottom: F64, height: F64) -> Text {
  "M{x} {(chart_height - bottom).round_to(2)}h1v-{height.round_to(2)}h-1z"
}
