// The chosen particle's effective potential, with its energy drawn across the radii that it visits.
import ./axis_labels { AxisLabels }
import ./drawing/potential_plot { PotentialPlot }
import ./drawing/svg
import ./physics/energy { real_energy }
import ./physics/orbit { Orbit }
import ./physics/track { Track }
import ./physics/turning { turning_radii }

pub view PotentialChart(orbit: Orbit, track: Track, radius: F64) {
  live plot = PotentialPlot(orbit.particle, track)
  live energy = real_energy(orbit.particle.energy)
  live nearest = track.points.map(point => point.radius).min() else track.inner
  live visited = svg.line([@plot.spot(@nearest, @energy), @plot.spot(track.outer, @energy)])
  live turns = svg.dots(turning_radii(orbit.particle).map(turn => @plot.spot(turn, @energy)))
  live outline = @plot.outline()
  live level = @plot.spot(track.outer, @energy).y

  <figure class="potential">
    <AxisLabels class="energies" direction={:up} ticks={@plot.energy_ticks()}/>
    <svg
      viewBox="0 0 100 100"
      preserveAspectRatio="none"
      role="img"
      aria-label="The effective potential and the particle's energy"
    >
      <path class="hill" d={@outline}/>
      <path class="energy" d="M0 {@level}H100"/>
      <path class="visited" d={@visited}/>
      <path class="turns" d={@turns}/>
      <path class="particle" d={svg.dots([@plot.spot(radius, @energy)])}/>
    </svg>
    <AxisLabels class="radii" direction={:across} ticks={@plot.radius_ticks()}/>
    <figcaption>"Effective potential by r / M"</figcaption>
  </figure>
}
