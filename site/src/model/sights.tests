test "each sight is recognized by its scene, whichever way round the sights are listed" {
  for among in [sights, sights.reversed()] {
    for sight in sights { expect sight_at(sight.scene, among) == sight }
  }
}

test "a sight keeps its note in any tab, unless that makes it another sight" {
  for sight in sights {
    for tab in Tab.all {
      expected = match (sight.name, tab) {
        ("The whole atlas", :periodic_table) => "For one L"
        ("The periodic table", :paths | :orbit_table) => "Each cell is a particle"
        else => sight.note[..]
      }

      expect note_for(Scene { ..sight.scene, tab }).starts_with(expected)
    }
  }
}
