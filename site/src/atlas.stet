// What the page knows: the settings that people choose, and all that follows from them.
import ./drawing/sketch { Sketch }
import ./model/axis { Axis }
import ./model/grid { Grid, columns, rows, survey }
import ./model/measure { Measure }
import ./model/scene { Scene, Tab }
import ./model/selection { Filter, select, tally }
import ./model/span { Span }
import ./model/thumbs { Thumb, with_thumb }
import ./physics/fate { Fate }
import ./physics/flower { Tolerance }
import ./physics/orbit { Orbit }
import ./physics/particle { Conditions, Launch, Particle }
import ./physics/track { Track }

const first = Scene {}

// These are separate vars so that moving a brush doesn't survey the grid again.
pub var grid = first.grid
pub var launch = first.launch
pub var tolerance: Tolerance = first.tolerance
pub var filter = first.filter
pub var is_squeezed = first.is_squeezed
pub var is_close_up = first.is_close_up
pub var tab = first.tab

// The particle that's being looked at. It needn't be selected, or even on the grid.
pub var chosen = first.chosen

pub live scene = Scene {
  grid: @grid,
  launch: @launch,
  tolerance: @tolerance,
  filter: @filter,
  chosen: @chosen,
  is_squeezed: @is_squeezed,
  is_close_up: @is_close_up,
  tab: @tab,
}

pub fn show(next: Scene) {
  (@grid, @launch, @tolerance) = (next.grid, next.launch, next.tolerance)
  (@filter, @chosen, @tab) = (next.filter, next.chosen, next.tab)
  (@is_squeezed, @is_close_up) = (next.is_squeezed, next.is_close_up)
}

pub live orbits = survey(@grid, @launch, @tolerance)
pub live selected = select(@orbits, @filter)
pub live counts = tally(@selected)
pub live chosen_orbit = orbit_at(@chosen)

pub fn orbit_at(conditions: Conditions) -> Orbit? {
  Orbit(try Particle.launched(conditions.energy, conditions.momentum, @launch), @tolerance)
}

pub fn sketch_of(track: Track) -> Sketch { Sketch(track, @is_squeezed, @is_close_up) }

live axes = Measure.all.map(measure => Axis(measure, @grid, @orbits))

pub fn axis_of(measure: Measure) -> Axis { @axes[Int(measure)] }

pub fn brushed_bins(measure: Measure) -> Span? {
  @axes[Int(measure)].bins_in(try @filter.brush(measure))
}

pub fn set_brush(measure: Measure, values: Span?) { @filter.set_brush(measure, values) }

pub fn brush_bins(measure: Measure, bins: Span?) {
  set_brush(measure, bins.map(chosen => @axes[Int(measure)].values_in(chosen)))
}

pub fn move_thumb(measure: Measure, thumb: Thumb, edge: Size) {
  @filter = with_thumb(axis_of(measure), @filter, thumb, edge)
}

pub fn show_class(fate: Fate, is_shown: Bool) { @filter.set_shown(fate, is_shown) }
pub fn show_only_flowers(is_on: Bool) { @filter.only_flowers = is_on }
pub fn show_only_borderline(is_on: Bool) { @filter.only_borderline = is_on }
pub fn clear_filter() { @filter = Filter {} }

pub fn choose(next: Conditions) { @chosen = next }

pub fn choose_cell(row: Int, column: Int) {
  choose(@grid.conditions_at(row.clamp(0, rows - 1), column.clamp(0, columns - 1)))
}

// Moves by whole cells, and comes onto the map if the chosen particle was off it.
pub fn move_choice(up: Int, right: Int) {
  choose_cell(@grid.row_of(@chosen.energy) + up, @grid.momenta.index_of(@chosen.momentum) + right)
}

pub fn set_squeezed(is_on: Bool) { @is_squeezed = is_on }
pub fn set_close_up(is_on: Bool) { @is_close_up = is_on }
pub fn set_tab(next: Tab) { @tab = next }
pub fn set_grid(take next: Grid) { @grid = next }
pub fn set_launch(next: Launch) { @launch = next }
pub fn set_tolerance(degrees: Tolerance) { @tolerance = degrees }
