// Where every particle starts, and which way it's heading.
import ./address { write_step }
import ./atlas
import ./physics/particle { Heading, Launch, least_radius, most_radius }

pub view Launcher() {
  <div class="launcher" role="group" aria-label="Launch">
    <label>
      <span>"Launch at " <b>"{atlas.launch.radius} M"</b></span>
      <input
        type="range"
        aria-label="Launch radius"
        min={least_radius}
        max={most_radius}
        value={atlas.launch.radius}
        on.input={
          atlas.set_launch(Launch { ..atlas.launch, radius: value })
          write_step(run: "radius")
        }
      />
    </label>
    <div class="segmented">
      for heading in Heading.all {
        <button
          class="small"
          aria-pressed={atlas.launch.heading == heading}
          on.click={atlas.set_launch(Launch { ..atlas.launch, heading })}
        >
          if heading == :inward { "Inward" } else { "Outward" }
        </button>
      }
    </div>
  </div>
}
