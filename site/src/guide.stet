// The dialog that explains how to read the atlas.
import widgets/dialog
import ./model/energy_text { write_energy }
import ./physics/fate { energy_margin }
import ./physics/flower { most_petals }

pub view Guide(on.close) {
  <dialog.Dialog class="guide" aria-labelledby="guide-title" on.close={on.close()}>
    <h2 id="guide-title" tabindex="-1" autofocus>"How to read the atlas"</h2>
    <p>
      "Lengths and times are in M, the hole's mass, so the horizon is at 2 M. A particle keeps its energy E and its angular momentum L, both per unit of its own mass. It can only be where E is at least the effective potential,"
    </p>
    <p class="formula">"V(r) = √[ (1 − 2M/r) (1 + L²/r²) ]"</p>
    <p>
      "and it turns around where they're equal. If L is over √12 M, the potential has a hump near the hole: the barrier."
    </p>
    <dl>
      <dt class="orbiting">"Orbiting"</dt>
      <dd>
        "It's turned around on both sides. One that's exactly at the peak, and winds onto it for ever, counts too."
      </dd>
      <dt class="escaping">"Escaping"</dt>
      <dd>"It has E ≥ 1, and starts outward or is turned back by the barrier."</dd>
      <dt class="falling">"Falling in"</dt>
      <dd>"It heads inward, at once or after turning, and nothing stops it."</dd>
      <dt class="borderline">"Borderline"</dt>
      <dd>
        "Its energy is within {write_energy(energy_margin)} of the peak or of 1, where that decides its class, or as small a change in L would alter its class. It still has one class."
      </dd>
      <dt class="flower">"Flower"</dt>
      <dd>
        "A lap runs from one closest approach to the next. A flower is nearly back at its start after {most_petals} laps or fewer, with a petal for each. Zooms, whirls and vertex are Levin and Perez-Giz's name for its shape."
      </dd>
    </dl>
    <h3>"Getting around"</h3>
    <ul>
      <li>
        "Drag on the map or a histogram to brush it. Drag a brush to slide it. Escape cancels a drag, and Back undoes a change."
      </li>
      <li>
        "Click a cell or a path to look at it. On the map, the arrow keys step from cell to cell."
      </li>
      <li>"Zoom to selection lays a new, finer grid there, which turns up rarer flowers."</li>
      <li>
        "The periodic table has the orbit that closes exactly into each simple shape, at the chosen L. The map shows where else the chosen flower's shape closes."
      </li>
      <li>
        "Each path is scaled to fit its picture. The black disc is the horizon, and the dashed rings are turning points."
      </li>
      <li>
        "Close-up draws every path that comes inside 10 M at one scale instead, to show its whirls. Its rim is at 10 M, and whatever is farther out is drawn on the rim, at its true angle. A path that stays outside 10 M keeps its own scale, and says so."
      </li>
      <li>"A histogram's heights go by the square root of the count, so that rare orbits show."</li>
    </ul>
    <footer><button class="primary" on.click={on.close()}>"Close"</button></footer>
  </dialog.Dialog>
}
