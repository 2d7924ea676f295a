// The button that copies a made window's link.
import browser
import icons { Icon }
import ../rules/design { Design }
import ../rules/link { code_of }

fn link_to(design: Design) -> Text {
  "{window.origin}{window.location.pathname}#{code_of(design)}"
}

// A test's browser always copies, so this lets a test stand in for one that won't.
pub port Copier {
  write(text: Str) within 1m -> copied | refused
}

pub data BrowserCopier {}

pub BrowserCopier is Copier {
  fn write(self, text: Str) -> Copier.write {
    if await Clipboard.write(text) { :copied } else { :refused }
  }
}

type Copying = not_asked | copied | refused(link: Text)

// The children are the rest of its row, which go between the button and what came of a press.
pub view LinkButton(design: Design, children: view()) {
  var copying = Copying.not_asked

  fn copy_link() {
    link = link_to(design)
    @copying = :not_asked
    @copying = if await Copier.write(link) is :copied { :copied } else { :refused(link) }
  }

  <button class="small" on.click={await copy_link()}>
    <Icon name={icons.link}/>"Copy the link"
  </button>
  children()
  <span role="status">
    match @copying {
      :not_asked => {}
      :copied => "Copied."
      :refused(_) => "This browser wouldn't copy the link, so here it is."
    }
  </span>
  if @copying is :refused(link) {
    <input
      id="link"
      aria-label="The link"
      readonly
      autofocus
      value={link}
      on.focus={select_link()}
    />
  }
}

fn select_link() { document.element("input#link").select() }
