// The map of starting conditions, with a cell for each particle.
import ./address { write_step }
import ./atlas
import ./axis_labels { AxisLabels }
import ./brushing
import ./drawing/class_names { clear_spot, name_spots }
import ./drawing/map_shapes {
  Patch, cell_dots, escape_line, family_spots, patches, peak_line, spot_at,
}
import ./drawing/svg { Spot }
import ./model/grid { columns, rows }
import ./model/periodic { tabled_shape }
import ./model/span { Span }
import ./physics/fate { Fate }
import ./thumbnail { Thumbnail }
import ./zoom_buttons { ZoomButtons }

// The row and the column that the mouse is over.
var hovered: (Int, Int)? = none

live chosen_spot = spot_at(atlas.grid, atlas.chosen)

// The chosen flower's shape, and the curve along which it closes exactly.
live shape = if atlas.chosen_orbit is some(orbit) { tabled_shape(orbit) } else { none }
live family = if @shape is some(shape) { family_spots(atlas.grid, shape) } else { [] }

pub view FateMap() {
  <section class="panel map" aria-labelledby="map-title">
    <header><h2 id="map-title">"Starting conditions"</h2><ZoomButtons/></header>
    <div class="frame">
      <span class="axis-name up">"Energy E"</span>
      <AxisLabels class="energies" direction={:up} ticks={atlas.axis_of(:energy).ticks(6)}/>
      <div
        class="plot"
        tabindex="0"
        role="application"
        aria-label="Map. The arrow keys choose a particle."
        on.keydown={step_across(event)}
      >
        // The names are under all that's in the overlay, for when they have no room to keep clear
        // of it.
        <Cells/>
        for fate in Fate.all { <ClassName fate={fate}/> }
        <Overlay/>
        <Pin at={@chosen_spot} class="chosen">""</Pin>
        if @hovered is some((row, column)) {
          <Preview row={row} column={column}/>
        }
      </div>
      <AxisLabels class="momenta" direction={:across} ticks={atlas.axis_of(:momentum).ticks(8)}/>
      <span class="axis-name across">"Angular momentum L / M"</span>
    </div>
    <Legend/>
  </section>
}

fn step_across(event: KeyEvent) {
  // An arrow with another key is the browser's, as Alt+Left is for Back.
  if event.alt or event.ctrl or event.meta or event.shift { return }
  match event.key {
    "ArrowUp" => atlas.move_choice(1, 0)
    "ArrowDown" => atlas.move_choice(-1, 0)
    "ArrowLeft" => atlas.move_choice(0, -1)
    "ArrowRight" => atlas.move_choice(0, 1)
    else => return
  }

  event.prevent_default()
  write_step(run: "map")
}

fn cell_under(event: PointerEvent) -> (Int, Int) {
  (brushing.bin_under(event, :energy, true), brushing.bin_under(event, :momentum, false))
}

fn choose_under(event: PointerEvent) {
  (row, column) = cell_under(event)
  atlas.choose_cell(row, column)
}

// It sits in the bottom right corner, unless the pointer is near there.
view Preview(row: Int, column: Int) {
  if atlas.orbit_at(atlas.grid.conditions_at(row, column)) is some(orbit) {
    <div class="preview" class.aside={row < rows * 6 / 10 and column > columns * 6 / 10}>
      <Thumbnail orbit={orbit}/>
    </div>
  }
}

view Cells() {
  live farthest = atlas.orbits.map(orbit => orbit.from_peak).max() else 0
  live everything = patches(atlas.grid, atlas.orbits, @farthest)
  live selected = patches(atlas.grid, atlas.selected, @farthest)

  <svg id="cells" viewBox="0 0 {columns} {rows}" preserveAspectRatio="none" aria-hidden="true">
    <g class="left-out"><Patches patches={@everything}/></g>
    <g class="selected"><Patches patches={@selected}/></g>
  </svg>
}

// All that's drawn over the cells. It also hears the pointer.
view Overlay() {
  live flowers = atlas.selected.filter(orbit => orbit.flower is not none)
  live borderline = atlas.selected.filter(orbit => orbit.is_borderline)
  live line = svg.line(@family)

  <svg
    id="map"
    viewBox="0 0 {columns} {rows}"
    preserveAspectRatio="none"
    role="img"
    aria-label="Map of energy against angular momentum"
    on.pointerdown={brushing.press(event, :momentum, up: :energy)}
    on.pointermove={
      brushing.move(event)
      @hovered = if event.touch or brushing.is_dragging { none } else { cell_under(event) }
    }
    on.pointerleave={@hovered = none}
    on.pointerup={if brushing.release(event) { choose_under(event) }}
    on.pointercancel={brushing.interrupt(event)}
  >
    <path class="threshold" d={escape_line(atlas.grid)}/>
    <path class="threshold" d={peak_line(atlas.grid)}/>
    <path class="borderline dots" d={cell_dots(atlas.grid, @borderline)}/>
    <path class="casing" d={@line}/>
    <path class="flower dots" d={cell_dots(atlas.grid, @flowers)}/>
    // The line is thinner than the flowers that it runs through, so both show.
    if not @line.is_empty() { <path class="family" d={@line}/> }
    <Brush/>
  </svg>
}

view Brush() {
  live across = atlas.brushed_bins(:momentum)
  live up = atlas.brushed_bins(:energy)

  if @across is not none or @up is not none {
    wide = @across else Span.between(0, columns - 1)
    tall = @up else Span.between(0, rows - 1)
    <rect
      class="brush"
      x={wide.low}
      y={rows - 1 - tall.high}
      width={wide.size()}
      height={tall.size()}
    />
  }
}

view Patches(patches: [Patch]) {
  for patch in patches key (patch.fate, patch.shade) {
    <path class="patch {patch.fate.name}" style.--shade={patch.shade} d={patch.outline}/>
  }
}

view ClassName(fate: Fate) {
  live places = name_spots(atlas.grid, atlas.orbits, fate)

  if clear_spot(@places, @chosen_spot, @family) is some(place) {
    <Pin at={place} class="class-name">{fate.label}</Pin>
  }
}

// Text isn't drawn in the SVG, since that's stretched to fill its frame.
view Pin(at: Spot, children: view(), ...span) {
  <span style.left="{at.x * 100.0 / F64(columns)}%" style.top="{at.y * 100.0 / F64(rows)}%" ...>
    children()
  </span>
}

view Legend() {
  <ul class="legend">
    <li><i class="flower"></i>"Flower"</li>
    <li><i class="borderline"></i>"Borderline"</li>
    <li><i class="shades"></i>"Nearer the barrier's peak"</li>
    <li><i class="hatched"></i>"Can't start at {atlas.launch.radius} M"</li>
    <li class="own-line">
      if @shape is some(shape) { <i class="family"></i>"{shape.text()} closes exactly" }
    </li>
  </ul>
}
