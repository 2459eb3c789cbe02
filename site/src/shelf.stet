// What the gallery and the periodic table are both made of.
import ./atlas
import ./physics/particle { Particle }

pub view Shelf(title: Str, note: Str, children: view(), ...section) {
  <section class="shelf" ...>
    <header><h3>{title}</h3><p>{note}</p></header>
    children()
  </section>
}

pub view Tiles(children: view()) { <div class="tiles">children()</div> }

// The button around a small picture, which stays pressed while its particle is the chosen one.
pub view Tile(particle: Particle, children: view(), ...button) {
  <button class="plain tile" aria-pressed={atlas.chosen == particle.conditions()} ...>
    children()
  </button>
}
