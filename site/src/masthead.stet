// The page's title, and the controls that apply to all of it.
import icons { Icon }
import widgets/menus
import ./address { CopyLink }
import ./atlas
import ./guide { Guide }
import ./launcher { Launcher }
import ./model/sights { note_for, sights }

pub view Masthead() {
  var shows_guide = false

  <header class="masthead">
    <h1>"Atlas of Black Hole Orbits"</h1>
    <p class="note">{note_for(atlas.scene)}</p>
    // The note changes as a drag begins. These keep room for any of them, so that no chart moves.
    for sight in sights { <p class="room">{sight.note}</p> }
    <div class="controls">
      <Launcher/>
      <div class="tools">
        <menus.Menu class="primary small">
          view label() { <Icon name={icons.telescope}/>"Sights" }
          for sight in sights {
            <menus.MenuItem on.click={atlas.show(sight.seen_from(atlas.tab))}>
              {sight.name}
            </menus.MenuItem>
          }
        </menus.Menu>
        <button class="ghost small" on.click={@shows_guide = true}>"Guide"</button>
        <CopyLink/>
      </div>
    </div>
  </header>
  if @shows_guide { <Guide on.close={@shows_guide = false}/> }
}
