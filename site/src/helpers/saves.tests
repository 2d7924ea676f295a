// Opening the page on a save, and reading or changing what the browser keeps.
import json
import test_tabs { BrowserTab, open_blank_tab }
import ../rules/album { Album }
import ../rules/design { Design }
import ../rules/draft { Draft }
import ../rules/game { Game }
import ../rules/picture { Picture }
import ../rules/save { Part, Save }
import ./fixtures { album_at, answer, buried_disc, older_text, read_older, stack_of }

// Every `open_` helper here plants a save in the older form, since that one text fixes all six
// hidden stacks. Whatever a test then does is saved in today's form, in parts that lie over it.
fn visit_on_older_text(tab: BrowserTab, text: Str?, address: Str = "/") {
  tab.store(:local, "album", text)
  tab.visit(address)
}

// The text may be damaged, or missing.
pub fn open_older_text(text: Str?, address: Str = "/") -> BrowserTab {
  tab = open_blank_tab()
  visit_on_older_text(tab, text, address: address)
  tab
}

pub fn open_older_save(album: Album, browser: Str = "tab") -> BrowserTab {
  tab = open_blank_tab(browser: browser)
  visit_on_older_text(tab, older_text(album))
  tab.set_frame_rate(5)
  tab
}

pub fn open_older_save_on_phone(album: Album) -> BrowserTab {
  tab = open_blank_tab()
  tab.add_touch_screen()
  tab.resize(360, 740)
  visit_on_older_text(tab, older_text(album))
  tab.set_frame_rate(5)
  tab
}

pub fn open_game(game: Game) -> BrowserTab { open_older_save(album_at(game)) }

// Opens the page on a hidden stack that the tests know.
pub fn open_window(picture: Picture) -> BrowserTab {
  open_game(Game.hiding(:ours(picture), answer(picture)))
}

// Opens the page at the first of these.
pub fn open_made(designs: [Design]) -> BrowserTab {
  var album = Album(0)
  for design in designs {
    album.add(design) catch refusal { panic("{refusal.words}") }
  }

  album.bookmark.go_to(:window(:made(designs[0])))
  open_older_save(album)
}

pub fn open_buried_disc() -> BrowserTab {
  var album = Album(0)
  album.draft = Draft.of(buried_disc, stack_of([(4, 45), (3, 45), (5, 45)])) else panic("it fits")
  album.bookmark.go_to(:studio)
  open_older_save(album)
}

// All that the browser keeps for the page.
pub type Stored = Map<Text, Text>

pub fn stored_in(tab: BrowserTab) -> Stored {
  Map.of(tab.stored_keys(:local), key => (key, tab.stored(:local, key) else panic("it's listed")))
}

// The writes that turn one into the other, where none removes a key.
pub fn writes_between(before: Stored, after: Stored) -> List<(Text, Text?)> {
  Set.of(before.keys() + after.keys())
    .keys()
    .filter(key => before.get(key) != after.get(key))
    .map(key => (key, after.get(key).map(text => copy text)))
}

pub fn restore(tab: BrowserTab, stored: Stored, is_heard: Bool = true) {
  for (key, text) in writes_between(stored_in(tab), stored) {
    tab.store(:local, key, text, is_heard: is_heard)
  }
}

fn save_in(tab: BrowserTab) -> Save {
  stored = stored_in(tab)
  Save {
    base: read_older(stored.get("album") else "") else panic("it opened on an older save"),
    parts: stored.values().filter_map(text => json.try_decode<Part>(text)),
  }
}

pub fn saved_album(tab: BrowserTab) -> Album { save_in(tab).album() }

// Saves as another tab would, while this one sleeps.
pub fn save_unheard(tab: BrowserTab, changed: Album) {
  for next in save_in(tab).writes(changed, 0) {
    text = if next is :put(part) { some(json.encode(part)) } else { none }
    tab.store(:local, "album/{next.key().name()}", text, is_heard: false)
  }
}
