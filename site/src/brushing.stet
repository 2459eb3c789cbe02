// The drag that's under way on a chart, if there is one.
import ./atlas
import ./model/drag { Drag }
import ./model/measure { Measure }
import ./model/span { Span }

// A press that moves by fewer pixels than this is a click.
const least_drag = 4.0

// The part of a gesture that's along one of a chart's axes.
data Part { measure: Measure, is_upright: Bool, drag: Drag, before: Span? }

data Gesture { pointer: Int, x: F64, y: F64, parts: List<Part>, has_moved: Bool = false }

var gesture: Gesture? = none

pub live is_dragging = @gesture is some(held) and held.has_moved

pub fn bin_under(event: PointerEvent, measure: Measure, is_upright: Bool) -> Int {
  share = if is_upright { 1.0 - event.y / event.height } else { event.x / event.width }
  atlas.axis_of(measure).bin_at(share)
}

// A press inside a chart's brush takes hold of it, and one anywhere else begins a new brush.
pub fn press(event: PointerEvent, across: Measure, up: Measure? = none) {
  if event.button != 0 or (@gesture is some(held) and held.pointer != event.id) { return }

  var parts = [part_at(event, across, false)].list()
  if up is some(measure) { parts.push(part_at(event, measure, true)) }
  brushed = parts.filter(part => part.before is not none)
  if not brushed.is_empty() and brushed.all(is_inside) {
    parts = brushed.map(part => Part {
      ..part,
      drag: Drag { from: part.drag.from, held: atlas.brushed_bins(part.measure) },
    })
  }

  @gesture = Gesture { pointer: event.id, x: event.x, y: event.y, parts }
}

fn part_at(event: PointerEvent, measure: Measure, is_upright: Bool) -> Part {
  drag = Drag { from: bin_under(event, measure, is_upright) }
  Part { measure, is_upright, drag, before: atlas.filter.brush(measure) }
}

fn is_inside(part: Part) -> Bool {
  atlas.brushed_bins(part.measure) is some(bins) and bins.has(part.drag.from)
}

// A gesture hears only the pointer that began it.
fn gesture_of(event: PointerEvent) -> Gesture? {
  held = try @gesture
  if held.pointer == event.id { held } else { none }
}

pub fn move(event: PointerEvent) {
  held = gesture_of(event) else return
  if not held.has_moved and (event.x - held.x).hypot(event.y - held.y) < least_drag { return }

  @gesture = Gesture { ..held, has_moved: true }
  for part in held.parts {
    at = bin_under(event, part.measure, part.is_upright)
    atlas.brush_bins(part.measure, part.drag.brush(at, atlas.axis_of(part.measure).bins.size))
  }
}

// Returns true if the press turned out to be a click.
pub fn release(event: PointerEvent) -> ignorable Bool {
  held = gesture_of(event) else return false
  @gesture = none
  not held.has_moved
}

pub fn interrupt(event: PointerEvent) {
  if gesture_of(event) is not none { cancel() }
}

// Puts the brushes back as they were before the drag.
pub fn cancel() {
  held = @gesture.take() else return
  for part in held.parts { atlas.set_brush(part.measure, part.before) }
}

// A drag can't carry on over bins that have changed under it.
task drop_gesture {
  restart on atlas.grid, atlas.launch

  @gesture = none
}

// A button that's let go in another window may never be reported.
task cancel_on_blur {
  loop {
    await Window.wait_for(["blur"])
    cancel()
  }
}
