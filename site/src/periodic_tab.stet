// The orbits that close exactly at the chosen angular momentum, and the shapes that have none.
import widgets/toasts
import ./atlas
import ./inspector { inspect }
import ./model/energy_text { write_energy }
import ./model/measure { Measure }
import ./model/periodic { ExactOrbit, periodic_table }
import ./model/wording
import ./physics/particle { Particle }
import ./shelf { Shelf, Tile, Tiles }
import ./thumbnail { Card, Picture }

// This is apart from the chosen energy, so that choosing a tile doesn't work them all out again.
live momentum = atlas.chosen.momentum
pub live shapes = periodic_table(@momentum)

pub view PeriodicTab() {
  live place = "at L = {Measure.momentum.number(@momentum)}"

  if @shapes.orbits.is_empty() {
    <p class="empty">"None of these shapes closes {@place}. Type an L that one of them needs."</p>
  } else {
    <Shelf
      id="exact"
      title="Exact orbits {@place}"
      note="By rising energy, each with its zooms, whirls and vertex"
    >
      <Tiles>
        for exact in @shapes.orbits { <ExactTile exact={exact}/> }
      </Tiles>
    </Shelf>
  }
  if not @shapes.missing.is_empty() {
    <Shelf id="missing" title="Missing shapes" note="No orbit closes into these {@place}">
      <ul>
        for family in @shapes.missing {
          <li>"{family.shape.text()} " <span class="muted">{wording.need(family)}</span></li>
        }
      </ul>
    </Shelf>
  }
}

view ExactTile(exact: ExactOrbit) {
  live drawn = exact.orbit_near(atlas.launch)

  if @drawn is some(orbit) {
    <Tile particle={orbit.particle} on.click={choose(orbit.particle)}>
      <ExactCard exact={exact}><Picture orbit={orbit}/></ExactCard>
    </Tile>
  } else {
    <div class="unreachable">
      <ExactCard exact={exact}>
        <span class="why">"{wording.why_unreachable(exact)} "</span>
      </ExactCard>
    </div>
  }
}

view ExactCard(exact: ExactOrbit, children: view()) {
  <Card
    class="flower"
    title={exact.shape.text()}
    notes={[exact.shape.taxonomy(), "E {write_energy(exact.energy)}"]}
    is_borderline={exact.is_borderline}
  >
    children()
  </Card>
}

// Both changes are made at once, so they're one step for Back.
fn choose(particle: Particle) {
  (from, to) = (atlas.launch.radius, particle.launch.radius)
  if to != from {
    atlas.set_launch(particle.launch)
    toasts.show("This orbit can't start at {from} M, so the launch has moved to {to} M.")
  }

  inspect(particle.conditions())
}
