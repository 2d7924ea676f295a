// The buttons that share a made window, copy it to the studio or remove it.
import browser
import icons { Icon }
import widgets/dialog
import ../arrivals
import ../bench
import ../rules/design { Design }
import ../rules/link { code_of }
import ../visit

fn link_to(design: Design) -> Text {
  "{window.origin}{window.location.pathname}#{code_of(design)}"
}

// A test's browser always copies, so this lets a test stand in for one that won't.
pub port Copier {
  write(text: Str) within 1m -> copied | refused
}

pub data BrowserCopier {}

pub BrowserCopier is Copier {
  fn write(self, text: Str) -> Copier.write {
    if await Clipboard.write(text) { :copied } else { :refused }
  }
}

// The question gives the window's number, since its title may still be a secret.
fn ask_to_remove(design: Design) {
  detail = "Its game and its stars are forgotten. Its link will still open it, afresh."
  question = "Remove window {visit.number}?"
  if await dialog.confirm(question, detail: detail, accept: "Remove it", is_destructive: true) {
    visit.remove(design)
    arrivals.dismiss_refusal()
  }
}

// It asks again if another tab has changed the draft while the question was up.
fn copy_to_studio(design: Design) {
  question = "Replace your draft?"
  detail = "What you've made in the studio goes, and a copy of this window takes its place."
  var outcome = visit.copy_to_studio(design, none)
  while outcome is :would_replace(draft) {
    is_agreed =
      await dialog.confirm(question, detail: detail, accept: "Replace it", is_destructive: true)
    if not is_agreed { return }
    outcome = visit.copy_to_studio(design, draft)
  }

  if outcome is :copied { bench.open(:studio) }
}

type Copying = not_asked | copied | refused(link: Text)

pub view MadeWindowTools(design: Design) {
  var copying = Copying.not_asked

  fn copy_link() {
    link = link_to(design)
    @copying = :not_asked
    @copying = if await Copier.write(link) is :copied { :copied } else { :refused(link) }
  }

  <div class="row made-tools">
    <button class="small" on.click={await copy_link()}>
      <Icon name={icons.link}/>"Copy the link"
    </button>
    <button
      class="small"
      disabled={not visit.game.is_unveiled}
      on.click={await copy_to_studio(copy design)}
    >
      <Icon name={icons.paintbrush}/>"Copy to the studio"
    </button>
    <button class="small" on.click={await ask_to_remove(copy design)}>
      <Icon name={icons.trash_2}/>"Remove this window"
    </button>
    if not visit.game.is_unveiled {
      <small>"Unveil it to copy it to the studio."</small>
    }
    <span role="status">
      match @copying {
        :not_asked => {}
        :copied => "Copied."
        :refused(_) => "This browser wouldn't copy the link, so here it is."
      }
    </span>
    if @copying is :refused(link) {
      <input
        id="link"
        aria-label="The link"
        readonly
        autofocus
        value={link}
        on.focus={select_link()}
      />
    }
  </div>
}

fn select_link() { document.element("input#link").select() }
