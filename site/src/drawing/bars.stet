// The bars of a histogram, with the classes stacked in each.
import ../model/axis { Axis }
import ../model/selection { Tally }
import ../physics/fate { Fate }
import ../physics/orbit { Orbit }

pub fn bars(axis: Axis, orbits: [Orbit]) -> List<Tally> {
  var counts = List.filled(axis.bins.size, Tally {})
  for orbit in orbits {
    value = axis.measure.read(orbit) else continue
    counts[axis.bin_of(value) else panic("an orbit is off its axis")].add(orbit)
  }

  counts
}

pub const chart_height = 100.0

// A bar's height goes by the square root of its count, so that a few rare orbits still show. Its
// classes share that height in proportion.
fn height(count: Int, bar: Tally, tallest: Int) -> F64 {
  chart_height * F64(count) / F64(bar.total() * tallest).sqrt()
}

// The part of each bar that belongs to one class.
pub fn class_outline(counts: [Tally], fate: Fate, tallest: Int) -> Text {
  var outline = ""
  for x, bar in counts {
    if bar.count(fate) == 0 { continue }
    below = Fate.all[..Int(fate)].sum(other => bar.count(other))
    outline.add(block(x, height(below, bar, tallest), height(bar.count(fate), bar, tallest)))
  }

  outline
}

pub fn whole_outline(counts: [Tally], tallest: Int) -> Text {
  var outline = ""
  for x, bar in counts {
    if bar.total() > 0 {
      outline.add(block(x, 0.0, height(bar.total(), bar, tallest)))
    }
  }

  outline
}

fn block(x: Int, bottom: F64, height: F64) -> Text {
  "M{x} {(chart_height - bottom).round_to(2)}h1v-{height.round_to(2)}h-1z"
}
