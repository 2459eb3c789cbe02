// A small picture of an orbit, with its name and its starting conditions.
import ./atlas
import ./model/wording
import ./physics/orbit { Orbit }
import ./physics/track { trace }

pub view Thumbnail(orbit: Orbit) {
  <Card
    class={orbit.fate.name}
    class.flower={orbit.flower is not none}
    title={wording.title(orbit)}
    notes={[wording.start(orbit)]}
    is_borderline={orbit.is_borderline}
  >
    <Picture orbit={orbit}/>
  </Card>
}

pub view Card(title: Str, notes: [Text], is_borderline: Bool, children: view(), ...span) {
  <span class="thumbnail" ...>
    children()
    <b>"{title} "</b>
    for i, note in notes key i { <small>"{note} "</small> }
    if is_borderline { <span class="edge">"Borderline"</span> }
  </span>
}

pub view Picture(orbit: Orbit) {
  live track = trace(orbit)
  live sketch = atlas.sketch_of(@track)

  <svg viewBox="-1060 -1060 2120 2120" aria-hidden="true">
    <circle r={@sketch.hole_radius}/>
    <path d={@sketch.path}/>
  </svg>
  if @sketch.why_no_close_up is some(why) { <span class="outside">"{why} "</span> }
}
