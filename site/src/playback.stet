// Moves the chosen particle along its path, by its own clock.
import icons { Icon }
import ./model/wording
import ./physics/orbit { Orbit }
import ./physics/position { position }
import ./physics/track { Track, laps }
import ./portrait { Portrait }
import ./potential_chart { PotentialChart }

const seconds_per_lap = 4.0

// The slider has this many steps.
const notches = 1000.0

var is_playing = not Window.matches_media("(prefers-reduced-motion: reduce)")

pub view Playback(orbit: Orbit, track: Track) {
  // How far through the track's time the particle is, from 0 to 1.
  var progress = 0.0
  live now = position(orbit, track, @progress)

  task play {
    run while @is_playing

    var last_frame = await Window.next_frame()
    loop {
      frame = await Window.next_frame()

      // A hidden tab gets no frames, so a long gap counts as a short one.
      seconds = min(frame - last_frame, 100.0) / 1000.0
      last_frame = frame
      @progress = (@progress + seconds / (seconds_per_lap * F64(laps(orbit) else 1))).floor_mod(1.0)
    }
  }

  <Portrait orbit={orbit} track={track} now={@now}/>
  <div class="transport">
    <button
      class="ghost icon small"
      aria-label={if @is_playing { "Pause" } else { "Play" }}
      on.click={@is_playing = not @is_playing}
    >
      <Icon name={if @is_playing { icons.pause } else { icons.play }}/>
    </button>
    <input
      type="range"
      aria-label="Proper time"
      max={notches}
      value={(@progress * notches).round()}
      on.pointerdown={@is_playing = false}
      on.input={
        @is_playing = false
        @progress = value / notches
      }
    />
    <span class="clock">{wording.clock(@now)}</span>
  </div>
  <PotentialChart orbit={orbit} track={track} radius={@now.radius}/>
}
