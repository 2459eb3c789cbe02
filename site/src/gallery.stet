// Small pictures of some of the selected orbits.
import ./atlas
import ./inspector { inspect }
import ./model/picks { clearest_flowers, sample }
import ./physics/orbit { Orbit }
import ./thumbnail { Thumbnail }

const shelf_size = 12

pub view Gallery() {
  var shows_every_shape = false
  live shapes = clearest_flowers(atlas.selected)
  live flowers =
    @shapes[..if @shows_every_shape { @shapes.size } else { min(@shapes.size, shelf_size) }].list()
  live others = sample(
    atlas.selected.filter(orbit => orbit.flower is none or not @flowers.has(orbit)),
    shelf_size,
  )

  if not @flowers.is_empty() {
    <Shelf
      id="flowers"
      title="Flowers"
      note="The clearest selected example of each shape"
      orbits={@flowers}
    />
    if @shapes.size > shelf_size {
      <button class="small more" on.click={@shows_every_shape = not @shows_every_shape}>
        if @shows_every_shape { "Show fewer shapes" } else { "Show all {@shapes.size} shapes" }
      </button>
    }
  }
  if not @others.is_empty() {
    <Shelf
      id="others"
      title="Across the selection"
      note="Each class, from next to the barrier's peak to far from it"
      orbits={@others}
    />
  }
}

view Shelf(title: Str, note: Str, orbits: [Orbit], ...section) {
  <section class="shelf" ...>
    <header><h3>{title}</h3><p>{note}</p></header>
    <div class="tiles">
      for orbit in orbits key orbit.id() { <Tile orbit={orbit}/> }
    </div>
  </section>
}

view Tile(orbit: Orbit) {
  <button
    class="plain tile"
    aria-pressed={atlas.chosen == (orbit.particle.energy, orbit.particle.momentum)}
    on.click={inspect(orbit.particle.energy, orbit.particle.momentum)}
  >
    <Thumbnail orbit={orbit}/>
  </button>
}
