// The panel that shows the selected orbits, or the periodic table.
import browser
import icons { Icon }
import widgets/tabs
import ./address { write_step }
import ./atlas
import ./gallery { Gallery }
import ./model/rows { periodic_csv, to_csv }
import ./model/scene { Tab }
import ./orbit_table { OrbitTable }
import ./periodic_tab { PeriodicTab }

pub view Results() {
  <section class="panel results" aria-label="Orbits">
    <header>
      <tabs.Tabs
        id="results"
        class="tabs"
        aria-label="What to show"
        items={Tab.all}
        selected={atlas.tab}
        on.select={atlas.set_tab(value)}
      >
        view label(tab) { {tab.label} }
      </tabs.Tabs>
      <label>
        <span class="tolerance">"Flowers close within " <b>"{atlas.tolerance}°"</b></span>
        <input
          type="range"
          aria-label="Flower tolerance in degrees"
          min="1"
          max="10"
          value={atlas.tolerance}
          on.input={
            atlas.set_tolerance(value)
            write_step(run: "tolerance")
          }
        />
      </label>
      <div class="lenses">
        <Switch
          label="Square-root radius"
          checked={atlas.is_squeezed}
          on.change={atlas.set_squeezed(checked)}
        />
        <Switch
          label="Close-up"
          checked={atlas.is_close_up}
          on.change={atlas.set_close_up(checked)}
        />
      </div>
      if atlas.tab == :periodic_table {
        <Download
          what="the periodic table"
          disabled={periodic_tab.shapes.orbits.is_empty()}
          on.click={save(periodic_csv(periodic_tab.shapes.orbits), "periodic-table.csv")}
        />
      } else {
        <Download
          what="the selection"
          disabled={atlas.selected.is_empty()}
          on.click={save(to_csv(atlas.selected), "orbits.csv")}
        />
      }
    </header>
    <tabs.Panel id="results" class="shown">
      match (atlas.tab, atlas.selected.is_empty()) {
        (:periodic_table, _) => <PeriodicTab/>
        (_, true) => <Nothing/>
        (:paths, _) => <Gallery/>
        (:orbit_table, _) => <OrbitTable/>
      }
    </tabs.Panel>
  </section>
}

view Switch(label: Str, ...input) {<label><input type="checkbox" role="switch" .../>{label}</label>}

fn save(text: Str, name: Str) { Files.download(File([text], name)) }

view Download(what: Str, ...button) {
  <button
    class="ghost icon small"
    aria-label="Download {what} as CSV"
    data-tip="Download {what} as CSV"
    ...
  >
    <Icon name={icons.download}/>
  </button>
}

view Nothing() {
  <p class="empty">
    if atlas.orbits.is_empty() {
      "No particle on this map has the energy to start at {atlas.launch.radius} M. Zoom out, or change the launch radius."
    } else {
      "No particle fits all of the brushes and switches. Widen one, or press Select all."
    }
  </p>
}
