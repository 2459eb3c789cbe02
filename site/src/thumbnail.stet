// A small picture of an orbit, with its name and its starting conditions.
import ./atlas
import ./drawing/lens { Lens }
import ./drawing/outline { Outline }
import ./model/wording
import ./physics/orbit { Orbit }
import ./physics/potential { horizon }
import ./physics/track { trace }

pub view Thumbnail(orbit: Orbit) {
  live track = trace(orbit)
  live lens = Lens(@track, atlas.is_squeezed)

  <span class="thumbnail {orbit.fate.name}" class.flower={orbit.flower is not none}>
    <svg viewBox="-1060 -1060 2120 2120" aria-hidden="true">
      <circle r={@lens.distance(horizon)}/>
      <path d={Outline(@track, @lens).text()}/>
    </svg>
    <b>"{wording.title(orbit)} "</b>
    <small>"{wording.start(orbit)} "</small>
    if orbit.is_borderline { <span class="edge">"Borderline"</span> }
  </span>
}
