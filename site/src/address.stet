// Keeps the scene in the page's address, so that a link shares it and Back undoes a change.
import browser
import icons { Icon }
import router
import widgets/toasts
import ./atlas
import ./brushing
import ./model/scene { Scene }

live addressed = Scene.read(router.url.cut('#').0.cut('?').1 else "")

task follow_address {
  restart on @addressed

  if @addressed != atlas.scene { atlas.show(@addressed) }
}

// A drag is written once it's over, so one that's canceled leaves no step behind.
task write_address {
  restart on atlas.scene, brushing.is_dragging

  write_step()
}

// Each change is a step for Back to undo. A slider writes each of its moves itself, under the name
// of a `run`, so that they make one step.
pub fn write_step(run: Str = "") {
  if brushing.is_dragging or atlas.scene == @addressed { return }
  router.step(safe_href("?{atlas.scene.query()}") else panic("a query is a safe address"), run)
}

action copy_link() {
  skip if running

  link = "{window.location.origin}{window.location.pathname}?{atlas.scene.query()}"
  if await Clipboard.write(link) {
    toasts.show("Copied a link to this view.", kind: :success)
  } else {
    toasts.show("This browser wouldn't copy it. The address bar has the same link.", kind: :error)
  }
}

pub view CopyLink() {
  <button
    class="ghost icon small"
    aria-label="Copy a link to this view"
    data-tip="Copy a link to this view"
    on.click={copy_link()}
  >
    <Icon name={icons.link}/>
  </button>
}
