// Small pictures of some of the selected orbits.
import ./atlas
import ./inspector { inspect }
import ./model/picks { shelf_size, shelves }
import ./physics/orbit { Orbit }
import ./shelf { Shelf, Tile, Tiles }
import ./thumbnail { Thumbnail }

// This outlasts the view, which goes whenever the selection is empty or another tab is open.
var shows_every_shape = false

pub view Gallery() {
  live picks = shelves(atlas.selected, @shows_every_shape)

  if not @picks.flowers.is_empty() {
    <Shelf id="flowers" title="Flowers" note="The clearest selected example of each shape">
      <OrbitTiles orbits={@picks.flowers}/>
    </Shelf>
    if @picks.shapes > shelf_size {
      <button class="small more" on.click={@shows_every_shape = not @shows_every_shape}>
        if @shows_every_shape { "Show fewer shapes" } else { "Show all {@picks.shapes} shapes" }
      </button>
    }
  }
  if not @picks.others.is_empty() {
    <Shelf
      id="others"
      title="Across the selection"
      note="Each class, from next to the barrier's peak to far from it"
    >
      <OrbitTiles orbits={@picks.others}/>
    </Shelf>
  }
}

view OrbitTiles(orbits: [Orbit]) {
  <Tiles>
    for orbit in orbits key orbit.id() {
      <Tile particle={orbit.particle} on.click={inspect(orbit.particle.conditions())}>
        <Thumbnail orbit={orbit}/>
      </Tile>
    }
  </Tiles>
}
