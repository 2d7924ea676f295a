// Steps and questions that the page tests share.
import test_tabs { BrowserTab, css, open_blank_tab, open_tab, role, wait }
import ./helpers/fixtures { album_at, answer, older_text }
import ./rules/album { Album }
import ./rules/design { Design }
import ./rules/game { Game }
import ./rules/link { code_of }
import ./rules/picture { Picture }
import ./rules/rings { scope_radius }
import ./rules/shape { Point }
import ./rules/stack

pub const hidden_scope = role(:img, "The hidden stack")
pub const own_scope = role(:img, "Your stack")

fn pixel_of(tab: BrowserTab, canvas: Str, point: Point, reach: F64) -> Point {
  (point + Point { x: reach, y: reach }) * (tab.bounding_box(canvas).width / (2.0 * reach))
}

// Reads the pixel at a point of the stage, where the canvas has `reach` units to each side.
pub fn color_on(
  tab: BrowserTab,
  canvas: Str,
  point: Point,
  reach: F64 = scope_radius,
) -> (Int, Int, Int) {
  pixel = pixel_of(tab, canvas, point, reach)
  color = tab.color_at(canvas, pixel.x, pixel.y)
  (color.r, color.g, color.b)
}

pub fn point_on(tab: BrowserTab, scope: Str, point: Point) {
  pixel = pixel_of(tab, scope, point, scope_radius)
  tab.point_at(scope, pixel.x, pixel.y)
}

pub fn drag_on(tab: BrowserTab, scope: Str, from: Point, to: Point) {
  point_on(tab, scope, from)
  tab.pointer_down()
  point_on(tab, scope, to)
  tab.pointer_up()
}

pub fn touch(tab: BrowserTab, scope: Str, point: Point, finger: Int = 1) {
  pixel = pixel_of(tab, scope, point, scope_radius)
  tab.finger_down(scope, pixel.x, pixel.y, finger: finger)
}

pub fn slide(tab: BrowserTab, scope: Str, point: Point, finger: Int = 1) {
  pixel = pixel_of(tab, scope, point, scope_radius)
  tab.finger_move(scope, pixel.x, pixel.y, finger: finger)
}

pub fn open_phone(album: Album) -> BrowserTab {
  tab = open_blank_tab()
  tab.add_touch_screen()
  tab.resize(360, 740)
  tab.store(:local, "album", older_text(album))
  tab.visit("/")
  tab.set_frame_rate(5)
  tab
}

// Turns a ring, and lets it come to rest.
pub fn turn(tab: BrowserTab, ring: Str, degrees: Int) {
  tab.type(ring, "{degrees}")
  wait(600ms)
}

pub fn filters(tab: BrowserTab) -> Text { "{tab.value("Bottom filter")} {tab.value("Top filter")}" }

pub fn snap_at(tab: BrowserTab, bottom: Int) {
  turn(tab, "Bottom filter", bottom)
  tab.click("Take a snapshot")
}

// Opens the page on a hidden stack that the tests know.
pub fn open_window(picture: Picture) -> BrowserTab {
  open_game(Game.hiding(picture, answer(picture)))
}

pub fn open_game(game: Game) -> BrowserTab { open_album(album_at(game)) }

pub const studio_scope = role(:img, "Your window")

pub fn open_studio() -> BrowserTab {
  tab = open_tab("/")
  tab.set_frame_rate(5)
  tab.click("Make a window")
  tab
}

pub fn open_album(album: Album, browser: Str = "tab") -> BrowserTab {
  tab = open_blank_tab(browser: browser)
  tab.store(:local, "album", older_text(album))
  tab.visit("/")
  tab.set_frame_rate(5)
  tab
}

pub fn hide(tab: BrowserTab, title: Str, snapshots: Int = 3) {
  tab.click("Hide it for a friend")
  tab.type("Title", title)
  tab.type("Snapshots", "{snapshots}")
  tab.click("Hide it")
}

// The browser encodes a picture in real time, which on a busy machine outlasts any wait on the
// page's clock. So only the test's time limit ends this.
pub fn save_picture_and_wait(tab: BrowserTab) {
  tab.click("Save the picture")
  while tab.downloads().is_empty() { wait(1s) }
}

pub fn address_of(design: Design) -> Text { "/#{code_of(design)}" }
pub fn window_count(tab: BrowserTab) -> Int { tab.count(css(".gallery button")) }

pub fn is_open(tab: BrowserTab, window: Int) -> Bool {
  tab.attribute("Window {window}", "aria-pressed") == "true"
}

// All that the browser keeps for the page.
pub type Stored = Map<Text, Text>

pub fn stored_in(tab: BrowserTab) -> Stored {
  Map.of(tab.stored_keys(:local), key => (key, tab.stored(:local, key) else panic("it's listed")))
}

// The writes that turn one into the other, where none removes a key.
pub fn writes_between(before: Stored, after: Stored) -> List<(Text, Text?)> {
  Set.of(before.keys() + after.keys())
    .keys()
    .filter(key => before.get(key) != after.get(key))
    .map(key => (key, after.get(key).map(text => copy text)))
}

pub fn restore(tab: BrowserTab, stored: Stored, is_heard: Bool = true) {
  for (key, text) in writes_between(stored_in(tab), stored) {
    tab.store(:local, key, text, is_heard: is_heard)
  }
}

pub fn stars_of(tab: BrowserTab, window: Int) -> Text {
  tab.name_of(css(".gallery > :nth-child({window}) .stars"))
}

pub fn flakes_shown(tab: BrowserTab) -> List<Text> { tab.texts(css(".flake small")) }

pub fn choose(tab: BrowserTab, letter: Str) { tab.click(css(".flake b", text: letter)) }

pub fn cut(tab: BrowserTab, letter: Str, sheets: Int, grain: Int) {
  choose(tab, letter)
  tab.click(css(".chart button", text: "{sheets}"))
  tab.type("Grain of {letter}", "{grain}")
}

pub fn copy_answer(tab: BrowserTab, picture: Picture) {
  for index, flake in answer(picture) { cut(tab, stack.letter(index), flake.sheets, flake.grain) }
}
