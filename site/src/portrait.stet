// The large picture of the chosen orbit.
import extra/zoomable { Zoom, Zoomable }
import ./atlas
import ./drawing/lens { close_up_reach, rim }
import ./physics/orbit { Orbit }
import ./physics/track { Point, Track }

pub view Portrait(orbit: Orbit, track: Track, now: Point) {
  var zoom = Zoom.new()
  live sketch = atlas.sketch_of(track)
  live lens = @sketch.lens
  live rings = @lens.rings(orbit.particle)
  live here = @lens.spot(now)
  live start = @lens.spot(track.points[0])

  <figure>
    <Zoomable class="portrait" label="The chosen path" zoom={edit @zoom} most={32.0}>
      // Lines keep their width on the screen as the picture is enlarged.
      <svg viewBox="-1300 -1060 2600 2120" style.--pixel={7.5 / @zoom.scale} aria-hidden="true">
        <defs>
          <radialGradient id="halo">
            <stop offset="0.45" stop-color="#aab8ff" stop-opacity="0.4"/>
            <stop offset="1" stop-color="#aab8ff" stop-opacity="0"/>
          </radialGradient>
        </defs>
        if @lens.framing == :close_up { <circle class="rim" r={rim}/> }
        <circle fill="url(#halo)" r={@sketch.hole_radius * 1.7}/>
        <circle class="hole" r={@sketch.hole_radius}/>
        for i, ring in @rings key i { <circle class="turn" r={ring}/> }
        <path class="track" d={@sketch.path}/>
        <circle class="start" cx={@start.x} cy={@start.y} r={26.0 / @zoom.scale}/>
        <circle class="particle" cx={@here.x} cy={@here.y} r={32.0 / @zoom.scale}/>
      </svg>
    </Zoomable>
    if @lens.framing == :close_up {
      <figcaption><b>"Rim: {close_up_reach} M "</b>"and beyond"</figcaption>
    } else if @sketch.why_no_close_up is some(why) {
      <figcaption class="outside"><b>{why}</b></figcaption>
    }
  </figure>
}
