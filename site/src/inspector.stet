// The panel about the chosen particle.
import ./atlas
import ./model/energy_text { read_energy, write_energy }
import ./model/measure { Measure }
import ./model/wording
import ./physics/energy { Energy, least_energy, most_energy }
import ./physics/orbit { Orbit }
import ./physics/particle { Conditions, Momentum, least_to_start, most_momentum, real }
import ./physics/track { trace }
import ./playback { Playback }

// On a narrow screen, the panel isn't beside the orbits that are picked from.
pub fn inspect(conditions: Conditions) {
  atlas.choose(conditions)
  if Window.matches_media("(max-width: 1140px)") { Window.scroll_into_view("inspector") }
}

pub view Inspector() {
  <aside id="inspector" class="panel inspector" aria-label="The chosen particle">
    if atlas.chosen_orbit is some(orbit) {
      <Report orbit={orbit} key={orbit.particle}/>
    } else {
      <NoParticle/>
    }
    <StartFields/>
  </aside>
}

view Report(orbit: Orbit) {
  live track = trace(orbit)

  <header class={orbit.fate.name}>
    <h2>{wording.title(orbit)}</h2>
    if orbit.flower is not none { <span class="tag">{orbit.fate.label}</span> }
    if orbit.is_borderline { <span class="tag borderline">"Borderline"</span> }
  </header>
  <div class="figures {orbit.fate.name}" class.flower={orbit.flower is not none}>
    <Playback orbit={orbit} track={@track}/>
  </div>
  <p class="reason">
    {wording.reason(orbit)}
    if wording.border(orbit) is some(border) { " {border}" }
  </p>
  <dl>
    for fact in wording.facts(orbit) { <div><dt>"{fact.name} "</dt><dd>{fact.value}</dd></div> }
  </dl>
}

view NoParticle() {
  live radius = atlas.launch.radius
  live least = write_energy(least_to_start(atlas.chosen.momentum, @radius))

  <header><h2>"No such particle"</h2></header>
  <p class="reason">
    "With this angular momentum, it takes an energy of {@least} to be at {@radius} M. Choose a colored cell on the map."
  </p>
}

view StartFields() {
  var problem = ""

  fn set_energy(text: Str) {
    energy = read_energy(text) else {
      @problem = "Energy has to be a number from {write_energy(least_energy)} to {write_energy(most_energy)}."
      return
    }

    @problem = ""
    atlas.choose(Conditions { ..atlas.chosen, energy })
  }

  fn set_momentum(text: Str) {
    momentum = Momentum.of(Measure.momentum.parse(text) else -1) else {
      @problem = "Angular momentum has to be a number from 0 to {real(most_momentum)}."
      return
    }

    @problem = ""
    atlas.choose(Conditions { ..atlas.chosen, momentum })
  }

  task forget_problem {
    restart on atlas.chosen

    @problem = ""
  }

  <div class="fields">
    <label>
      "E"
      <input
        aria-label="Chosen energy"
        inputmode="decimal"
        value={write_energy(atlas.chosen.energy)}
        on.change={set_energy(value)}
      />
    </label>
    <label>
      "L / M"
      <input
        aria-label="Chosen angular momentum"
        inputmode="decimal"
        value={Measure.momentum.number(atlas.chosen.momentum)}
        on.change={set_momentum(value)}
      />
    </label>
  </div>
  if not @problem.is_empty() { <p class="danger problem" role="alert">{@problem}</p> }
}
