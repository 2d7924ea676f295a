// The button that removes a made window from the gallery.
import icons { Icon }
import widgets/dialog
import ../arrivals
import ../rules/design { Design }
import ../visit

// The question gives the window's number, since its title may still be a secret.
fn ask_to_remove(design: Design) {
  detail = "Its game and its stars are forgotten. Its link will still open it, afresh."
  question = "Remove window {visit.number}?"
  if await dialog.confirm(question, detail: detail, accept: "Remove it", is_destructive: true) {
    visit.remove(design)
    arrivals.dismiss_refusal()
  }
}

pub view RemoveButton(design: Design) {
  <button class="small" on.click={await ask_to_remove(copy design)}>
    <Icon name={icons.trash_2}/>"Remove this window"
  </button>
}
