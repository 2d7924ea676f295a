// The button that copies a made window's flakes to the studio.
import icons { Icon }
import widgets/dialog
import ../bench
import ../rules/design { Design }
import ../visit

// It asks again if another tab has changed the draft while the question was up.
fn copy_to_studio(design: Design) {
  question = "Replace your draft?"
  detail = "What you've made in the studio goes, and a copy of this window takes its place."
  var outcome = visit.copy_to_studio(design, none)
  while outcome is :would_replace(draft) {
    is_agreed =
      await dialog.confirm(question, detail: detail, accept: "Replace it", is_destructive: true)
    if not is_agreed { return }
    outcome = visit.copy_to_studio(design, draft)
  }

  if outcome is :copied { bench.open(:studio) }
}

pub view CopyToStudioButton(design: Design) {
  <button
    class="small"
    disabled={not visit.game.is_unveiled}
    on.click={await copy_to_studio(copy design)}
  >
    <Icon name={icons.paintbrush}/>"Copy to the studio"
  </button>
}
