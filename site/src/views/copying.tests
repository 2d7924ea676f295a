import test_tabs { BrowserTab, css, open_blank_tab, open_tab, role, wait }
import ../helpers/canvases { color_on }
import ../helpers/controls {
  address_of, build_flake, choose, copy_answer, flakes_shown, gallery_is_full, hide, is_in_studio,
  is_open, position, remove_open_window, stars_of, stars_won, turn, win_two_moons, window_count,
}
import ../helpers/fixtures { full_album, stack_of, two_moons }
import ../helpers/saves {
  open_made, open_older_save, open_window, save_unheard, saved_album, stored_in,
}
import ../paint/rose { rose_radius }
import ../rules/cut as outlines { Cut }
import ../rules/lettering { letter }
import ../rules/shape { at }

with test_tabs

const copy_button = "Copy to the studio"
const first_flakes: List<Text> = ["4 sheets 45°", "3 sheets 45°"]
const moon_flakes: List<Text> = ["7 sheets 30°", "5 sheets 120°"]

const moon_outlines: List<Text> = [
  "Disc Medium 0: A is at (-25, 0)",
  "Disc Medium 0: B is at (25, 0)",
]

fn is_asked(tab: BrowserTab) -> Bool { tab.is_visible("Replace your draft?") }

// Each flake's shape, size, turn and position, as the studio's controls show them.
fn outlines_shown(tab: BrowserTab) -> List<Text> {
  var shown = List<Text>()
  for index in 0..tab.count(css(".flake")) {
    choose(tab, letter(index))
    pressed = tab.texts(css(`.cutter [aria-pressed="true"]`)).join(" ")
    shown.push("{pressed} {tab.value("Turn the outline of {letter(index)}")}: {position(tab)}")
  }

  shown
}

fn open_won_moons() -> BrowserTab {
  tab = open_made([two_moons()])
  tab.click("Lift the veil")
  win_two_moons(tab)
  tab
}

fn expect_won_moons(tab: BrowserTab) {
  expect is_open(tab, 7) and tab.is_visible("Two moons") and stars_of(tab, 7) == "2 of 3 stars"
  expect stars_won(tab) == "2 of 3 stars"
}

fn add_third_flake(tab: BrowserTab) {
  tab.click("Make a window")
  tab.click("Add a flake")
  tab.click("Window 7")
}

const three_flakes: List<Text> = first_flakes + ["5 sheets 45°"]

test "a copy replaces the first draft unasked, outlasts a reload, and leaves the window won" {
  set_time_limit(120s)
  tab = open_won_moons()
  tab.click(copy_button)
  expect not is_asked(tab) and is_in_studio(tab) and flakes_shown(tab) == moon_flakes
  tab.reload()
  expect flakes_shown(tab) == moon_flakes and outlines_shown(tab) == moon_outlines
  tab.click("Window 7")
  expect_won_moons(tab)
}

// The link, and the color of each moon in the unveiled window.
fn link_and_colors(tab: BrowserTab) -> (Text?, List<(Int, Int, Int)>) {
  tab.click("Copy the link")
  turn(tab, "Bottom filter", 165)
  colors = [-35, 35].map(x => color_on(tab, css(".rose canvas"), at(x, 0), reach: rose_radius))
  (tab.copied(), colors)
}

test "a changed copy is hidden as a new window, and the first keeps its picture, stars and link" {
  set_time_limit(180s)
  tab = open_won_moons()
  before = link_and_colors(tab)
  tab.click(copy_button)
  build_flake(tab, "B", 6, 120)
  hide(tab, "Two moons again", snapshots: 5)
  expect is_open(tab, 8) and tab.is_visible("5 of 5 left") and stars_of(tab, 8) == "0 of 3 stars"
  tab.click("Make a window")
  expect flakes_shown(tab) == first_flakes
  tab.click("Window 7")
  expect_won_moons(tab)
  expect link_and_colors(tab) == before
}

test "a draft with work in it is replaced only after a yes, and the same copy needs none" {
  set_time_limit(180s)
  tab = open_won_moons()
  add_third_flake(tab)
  before = stored_in(tab)
  tab.click(copy_button)
  expect is_asked(tab)
  if each(true, false) { tab.click("Cancel") } else { tab.press("escape") }
  expect is_open(tab, 7) and not is_asked(tab) and stored_in(tab) == before
  tab.click("Make a window")
  expect flakes_shown(tab) == three_flakes

  tab.click("Window 7")
  tab.click(copy_button)
  tab.click("Replace it")
  expect is_in_studio(tab) and flakes_shown(tab) == moon_flakes
  tab.click("Window 7")
  tab.click(copy_button)
  expect not is_asked(tab) and is_in_studio(tab) and flakes_shown(tab) == moon_flakes
}

test "a copy that's hidden unchanged goes to the window that it came from" {
  set_time_limit(120s)
  tab = open_won_moons()
  tab.click(copy_button)
  hide(tab, "Two moons", snapshots: 3)
  expect window_count(tab) == 7
  expect_won_moons(tab)
}

test "on a phone, a friend's window is copied with every shape, size, turn and position" {
  set_time_limit(180s)
  cuts = [
    Cut { form: :triangle, scale: :large, turn: 30, x: -20, y: 0 },
    Cut { form: :leaf, scale: :small, turn: 90, x: 50, y: -30 },
    Cut { form: :drop, scale: :medium, turn: 195, x: 25, y: 30 },
  ]

  flakes = stack_of([(9, 0), (1, 165), (6, 75)])
  tab = open_blank_tab()
  tab.resize(360, 740)
  tab.visit(address_of(Design("From a friend", 4, cuts, flakes)))
  tab.set_frame_rate(5)
  for index, flake in flakes { build_flake(tab, letter(index), flake.sheets, flake.grain) }
  tab.click("Lift the veil")
  wait(1s)
  button = tab.bounding_box(copy_button)
  expect 0.0 <= button.x and button.x + button.width <= 360.0
  expect 0.0 <= button.y and button.y + button.height <= 740.0
  expect button.y == tab.bounding_box("Copy the link").y
  expect not tab.overflows_horizontally(css("html"))

  tab.click(copy_button)
  expect flakes_shown(tab) == ["9 sheets 0°", "1 sheet 165°", "6 sheets 75°"]
  expect outlines_shown(tab) == [
    "Triangle Large 30: A is at (-20, 0)",
    "Leaf Small 90: B is at (50, -30)",
    "Drop Medium 195: C is at (25, 30)",
  ]
  expect tab.has_text(css(".guide"), "Every flake has a part")
}

test "a window is copied from a full gallery, and the copy outlasts its removal" {
  set_time_limit(180s)
  tab = open_older_save(full_album())
  tab.click("Window 9")
  win_two_moons(tab)
  tab.click(copy_button)
  expect window_count(tab) == 12
  hide(tab, "Another")
  expect tab.texts(role(:alert)) == [gallery_is_full]
  tab.click("Cancel")
  tab.click("Window 9")
  remove_open_window(tab)
  tab.click("Make a window")
  expect window_count(tab) == 11 and flakes_shown(tab) == moon_flakes
  hide(tab, "Another")
  expect is_open(tab, 12) and window_count(tab) == 12
}

test "one of our six can't be copied, even once it's won" {
  set_time_limit(120s)
  tab = open_window(:sailboat)
  copy_answer(tab, :sailboat)
  tab.click("Lift the veil")
  expect tab.is_visible("The Sailboat") and not tab.is_visible(copy_button)
}

test "a veiled window can't be copied, even one that was won before, and a line says why" {
  set_time_limit(120s)
  why = "Unveil it to copy it to the studio."
  tab = open_made([two_moons()])
  expect tab.is_disabled(copy_button) and tab.is_visible(why)
  win_two_moons(tab)
  expect tab.is_enabled(copy_button) and not tab.is_visible(why)
  tab.click("Start over")
  tab.click("Veil it again")
  expect tab.is_disabled(copy_button) and tab.is_visible(why)
}

test "the draft stays if another tab removes or veils the window while the visitor is asked" {
  set_time_limit(180s)
  first = open_won_moons()
  add_third_flake(first)
  second = open_tab("/")
  second.click(copy_button)
  (button, answer) = each(("Remove this window", "Remove it"), ("Start over", "Veil it again"))
  first.click(button)
  first.click(answer)
  second.click("Replace it")
  expect not is_asked(second) and not is_in_studio(second)
  second.click("Make a window")
  expect flakes_shown(second) == three_flakes
}

test "a yes doesn't cover what another tab did to the draft while the visitor was asked" {
  set_time_limit(180s)
  first = open_won_moons()
  add_third_flake(first)
  second = open_tab("/")
  second.click(copy_button)
  first.click("Make a window")
  build_flake(first, "C", 9, 15)
  second.click("Replace it")
  expect is_asked(second) and flakes_shown(first) == first_flakes + ["9 sheets 15°"]
  second.click("Replace it")
  for tab in [first, second] {
    expect is_in_studio(tab) and flakes_shown(tab) == moon_flakes
  }
}

test "a tab that slept through work on the draft still asks before it replaces that" {
  set_time_limit(120s)
  tab = open_won_moons()
  var album = saved_album(tab)
  album.draft.add()
  save_unheard(tab, album)
  tab.click(copy_button)
  expect is_asked(tab)
  tab.click("Cancel")
  expect saved_album(tab) == album
}

test "a tab that slept through a removal or a fresh veil copies nothing, and catches up" {
  set_time_limit(120s)
  tab = open_won_moons()
  var album = saved_album(tab)
  is_removed = each(true, false)
  if is_removed {
    album.remove(two_moons())
  } else {
    album.play(:made(two_moons()), :start_over(0))
  }

  save_unheard(tab, album)
  tab.click(copy_button)
  expect saved_album(tab) == album and tab.is_visible("Lift the veil")
  expect is_open(tab, if is_removed { 1 } else { 7 })
}

test "on a phone, the snapshot button stays in view, and the question's lines don't overlap" {
  set_time_limit(120s)
  tab = open_made([two_moons()])
  tab.resize(360, 740)
  snap = tab.bounding_box("Take a snapshot")
  expect snap.y + snap.height <= 740.0 and not tab.overflows_horizontally(css("html"))
  win_two_moons(tab)
  add_third_flake(tab)
  tab.click(copy_button)
  expect not tab.bounding_box(css("dialog h2")).overlaps(tab.bounding_box(css("dialog p")))
}
