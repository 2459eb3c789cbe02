// The panel that shows the selected orbits.
import ./atlas
import ./gallery { Gallery }

pub view Results() {
  <section class="panel results" aria-label="Selected orbits">
    <header>
      <h2>"Paths"</h2>
      <label>
        <span class="tolerance">"Flowers close within " <b>"{atlas.tolerance}°"</b></span>
        <input
          type="range"
          aria-label="Flower tolerance in degrees"
          min="1"
          max="10"
          value={atlas.tolerance}
          on.input={atlas.set_tolerance(value)}
        />
      </label>
      <label>
        <input
          type="checkbox"
          role="switch"
          checked={atlas.is_squeezed}
          on.change={atlas.set_squeezed(checked)}
        />
        "Square-root radius"
      </label>
    </header>
    if atlas.selected.is_empty() { <Nothing/> } else { <Gallery/> }
  </section>
}

view Nothing() {
  <p class="empty">
    if atlas.orbits.is_empty() {
      "No particle on this map has the energy to start at {atlas.launch.radius} M. Zoom out, or change the launch radius."
    } else {
      "No particle fits all of the brushes and switches. Widen one, or press Select all."
    }
  </p>
}
