// Views of the atlas that are worth a visit.
import ../physics/particle { Conditions, Launch }
import ./grid { Grid }
import ./scene { Scene, Tab }
import ./selection { Filter }
import ./span { Span }

pub data Sight { key name: Text, note: Text, scene: Scene }

// A sight of a selection can be seen in either of the selection's tabs, so it keeps the open one.
pub fn Sight.seen_from(self, open: Tab) -> Scene {
  if @scene.tab == :periodic_table or open == :periodic_table {
    @scene
  } else {
    Scene { ..@scene, tab: open }
  }
}

fn over(energies: (Int, Int), momenta: (Int, Int)) -> Grid {
  Grid.covering(Span.between(energies.0, energies.1), Span.between(momenta.0, momenta.1))
}

const first_screen = Sight {
  name: "The whole atlas",
  note: "Each cell is a particle near a black hole. Drag on any chart to select, and click to look closer.",
  scene: Scene {},
}

pub const sights: List<Sight> = [
  first_screen,
  Sight {
    name: "Zoom and whirl",
    note: "Just under the barrier's peak, an orbit whirls round the hole before it zooms out again.",
    scene: Scene {
      grid: over((96_500, 98_500), (370_000, 388_000)),
      filter: Filter { rotation: Span.between(2000, 9000) },
      chosen: Conditions { energy: 0.9834, momentum: 387_400 },
    },
  },
  Sight {
    name: "Where three fates meet",
    note: "Around E = 1 and L = 4, the slightest nudge decides whether a particle stays, leaves or falls.",
    scene: Scene {
      grid: over((99_600, 100_400), (397_000, 403_000)),
      chosen: Conditions { energy: 1.0, momentum: 400_000 },
      is_squeezed: true,
    },
  },
  Sight {
    name: "Slingshots",
    note: "Fast particles can dip toward 3 M, where light circles the hole, and still get away.",
    scene: Scene {
      grid: over((100_000, 130_000), (390_000, 630_000)),
      filter: Filter { closest: Span.between(3000, 4500) },
      chosen: Conditions { energy: 1.14159, momentum: 500_000 },
    },
  },
  Sight {
    name: "The last stable orbits",
    note: "Near 6 M the well is so shallow that a lap takes many turns, and only a sliver can stay.",
    scene: Scene {
      grid: over((94_300, 94_900), (347_000, 354_200)),
      launch: Launch { radius: 7, heading: :inward },
      chosen: Conditions { energy: 0.9469, momentum: 352_040 },
    },
  },
  Sight {
    name: "Nearly Newton",
    note: "Far out, an orbit is an ellipse that creeps forward on each lap, as Mercury's does.",
    scene: Scene {
      grid: over((98_000, 100_400), (420_000, 900_000)),
      launch: Launch { radius: 40, heading: :inward },
      chosen: Conditions { energy: 0.9944, momentum: 752_000 },
    },
  },
  Sight {
    name: "What goes up",
    note: "Thrown outward, a particle with E ≥ 1 always leaves. One with less comes back to face the barrier.",
    scene: Scene {
      launch: Launch { radius: 12, heading: :outward },
      chosen: Conditions { energy: 0.97604, momentum: 380_000 },
    },
  },
  Sight {
    name: "The periodic table",
    note: "For one L, each simple shape closes at just one energy. Choose a tile to see its family on the map.",
    scene: Scene {
      chosen: Conditions { energy: 0.9765245135, momentum: 390_000 },
      tab: :periodic_table,
    },
  },
]

// The note of the sight that a scene is still at, whichever particle has been chosen since.
pub fn note_for(scene: Scene) -> Text { (sight_at(scene, sights) else first_screen).note }

// Two sights can differ only in their tabs, as the periodic table's and the first screen do. The
// periodic table's counts only while its tab is open, and then it comes before the other.
fn sight_at(scene: Scene, among: [Sight]) -> Sight? {
  alike = among.filter(
    sight => (sight.scene.grid, sight.scene.launch, sight.scene.filter)
      == (scene.grid, scene.launch, scene.filter)
  )
  if scene.tab == :periodic_table
      and alike.first_where(sight => sight.scene.tab == :periodic_table) is some(periodic) {
    return periodic
  }

  alike.first_where(sight => sight.scene.tab != :periodic_table)
}
