// What a visitor does with the page's controls, and reads from them.
import test_tabs { BrowserTab, css, open_tab, wait }
import ../rules/design { Design }
import ../rules/lettering { letter }
import ../rules/link { code_of }
import ../rules/picture { Picture }
import ./fixtures { answer }

// Turns a ring, and lets it come to rest.
pub fn turn(tab: BrowserTab, ring: Str, degrees: Int) {
  tab.type(ring, "{degrees}")
  wait(600ms)
}

pub fn filters(tab: BrowserTab) -> Text { "{tab.value("Bottom filter")} {tab.value("Top filter")}" }

pub fn snap_at(tab: BrowserTab, bottom: Int) {
  turn(tab, "Bottom filter", bottom)
  tab.click("Take a snapshot")
}

pub fn choose(tab: BrowserTab, name: Str) { tab.click(css(".flake b", text: name)) }

pub fn build_flake(tab: BrowserTab, name: Str, sheets: Int, grain: Int) {
  choose(tab, name)
  tab.click(css(".chart button", text: "{sheets}"))
  tab.type("Grain of {name}", "{grain}")
}

pub fn flakes_shown(tab: BrowserTab) -> List<Text> { tab.texts(css(".flake small")) }

pub fn copy_answer(tab: BrowserTab, picture: Picture) {
  for index, flake in answer(picture) { build_flake(tab, letter(index), flake.sheets, flake.grain) }
}

pub fn win_two_moons(tab: BrowserTab) {
  build_flake(tab, "A", 7, 30)
  build_flake(tab, "B", 5, 120)
  tab.click("Lift the veil")
}

// The browser encodes a picture in real time, which on a busy machine outlasts any wait on the
// page's clock. So only the test's time limit ends this.
pub fn save_picture_and_wait(tab: BrowserTab) {
  tab.click("Save the picture")
  while tab.downloads().is_empty() { wait(1s) }
}

pub fn open_studio() -> BrowserTab {
  tab = open_tab("/")
  tab.set_frame_rate(5)
  tab.click("Make a window")
  tab
}

pub fn is_in_studio(tab: BrowserTab) -> Bool {
  tab.attribute("Make a window", "aria-pressed") == "true"
}

pub fn position(tab: BrowserTab) -> Text { tab.texts(css(".mover output")).join("") }

pub fn hide(tab: BrowserTab, title: Str, snapshots: Int = 3) {
  tab.click("Hide it for a friend")
  tab.type("Title", title)
  tab.type("Snapshots", "{snapshots}")
  tab.click("Hide it")
}

pub fn address_of(design: Design) -> Text { "/#{code_of(design)}" }

pub fn remove_open_window(tab: BrowserTab) {
  tab.click("Remove this window")
  tab.click("Remove it")
}

pub const gallery_is_full = "The gallery is full. Remove a window first."

pub fn window_count(tab: BrowserTab) -> Int { tab.count(css(".gallery button")) }

pub fn is_open(tab: BrowserTab, window: Int) -> Bool {
  tab.attribute("Window {window}", "aria-pressed") == "true"
}

pub fn stars_of(tab: BrowserTab, window: Int) -> Text {
  tab.name_of(css(".gallery > :nth-child({window}) .stars"))
}

pub fn stars_at_stake(tab: BrowserTab) -> Text { tab.name_of(css(".veil .stars")) }
pub fn stars_won(tab: BrowserTab) -> Text { tab.name_of(css(".plaque .stars")) }
