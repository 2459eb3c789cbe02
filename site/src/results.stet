// The panel that shows the selected orbits.
import widgets/tabs
import ./address { write_step }
import ./atlas
import ./gallery { Gallery }
import ./orbit_table { Download, OrbitTable }

table Tab | label: Str {
  paths   | "Paths"
  list    | "Table"
}

pub view Results() {
  var shown = Tab.paths

  <section class="panel results" aria-label="Selected orbits">
    <header>
      <tabs.Tabs
        id="results"
        class="tabs"
        aria-label="How to show them"
        items={Tab.all}
        selected={@shown}
        on.select={@shown = value}
      >
        view label(tab) { {tab.label} }
      </tabs.Tabs>
      <label>
        <span class="tolerance">"Flowers close within " <b>"{atlas.tolerance}°"</b></span>
        <input
          type="range"
          aria-label="Flower tolerance in degrees"
          min="1"
          max="10"
          value={atlas.tolerance}
          on.input={
            atlas.set_tolerance(value)
            write_step(run: "tolerance")
          }
        />
      </label>
      <label>
        <input
          type="checkbox"
          role="switch"
          checked={atlas.is_squeezed}
          on.change={atlas.set_squeezed(checked)}
        />
        "Square-root radius"
      </label>
      <Download/>
    </header>
    <tabs.Panel id="results" class="shown">
      if atlas.selected.is_empty() {
        <Nothing/>
      } else {
        match @shown {
          :paths => <Gallery/>
          :list => <OrbitTable/>
        }
      }
    </tabs.Panel>
  </section>
}

view Nothing() {
  <p class="empty">
    if atlas.orbits.is_empty() {
      "No particle on this map has the energy to start at {atlas.launch.radius} M. Zoom out, or change the launch radius."
    } else {
      "No particle fits all of the brushes and switches. Widen one, or press Select all."
    }
  </p>
}
