// Buttons that lay a new grid of particles over a smaller or a larger part of the map.
import icons { Icon }
import ./atlas
import ./model/axis { extent }
import ./model/grid { Grid, home }
import ./model/selection { Filter }

// The finer grid that just holds the selection, if there is one.
fn closer_grid() -> Grid? {
  if atlas.filter == Filter {} { return none }
  closer = Grid.covering(try extent(:energy, atlas.selected), try extent(:momentum, atlas.selected))
  if closer == atlas.grid { none } else { closer }
}

// The new grid takes the place of the brushes on starting conditions.
fn zoom_in(closer: Grid) {
  atlas.set_grid(closer)
  atlas.set_brush(:energy, none)
  atlas.set_brush(:momentum, none)
}

pub view ZoomButtons() {
  live closer = closer_grid()
  live wider = atlas.grid.zoomed_out()

  <button
    class="small"
    aria-label="Zoom to selection"
    disabled={@closer is none}
    on.click={zoom_in(@closer else return)}
  >
    <Icon name={icons.zoom_in}/>
    <span>"Zoom"<span class="wide-only">" to selection"</span></span>
  </button>
  <button
    class="ghost icon small"
    aria-label="Zoom the map out"
    data-tip="Zoom out"
    disabled={@wider == atlas.grid}
    on.click={atlas.set_grid(atlas.grid.zoomed_out())}
  >
    <Icon name={icons.zoom_out}/>
  </button>
  <button
    class="ghost icon small"
    aria-label="Back to the first map"
    data-tip="Back to the first map"
    disabled={atlas.grid == home}
    on.click={atlas.set_grid(home)}
  >
    <Icon name={icons.house}/>
  </button>
}
