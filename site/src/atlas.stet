// What the page knows: the settings that people choose, and all that follows from them.
import ./fate { Fate }
import ./flower { Tolerance }
import ./grid { Grid, home }
import ./orbit { survey }
import ./particle { Launch }
import ./selection { Filter, select, tally }

pub var grid: Grid = home
pub var launch = Launch { radius: 12, heading: :inward }
pub var tolerance: Tolerance = 5
pub var filter = Filter {}

pub live orbits = survey(@grid, @launch, @tolerance)
pub live selected = select(@orbits, @filter)
pub live counts = tally(@selected)

pub fn show_class(fate: Fate, is_shown: Bool) { @filter.set_shown(fate, is_shown) }
pub fn show_only_flowers(is_on: Bool) { @filter.only_flowers = is_on }
pub fn show_only_borderline(is_on: Bool) { @filter.only_borderline = is_on }
pub fn clear_filter() { @filter = Filter {} }
