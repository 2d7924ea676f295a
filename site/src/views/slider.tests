import test_tabs { BrowserTab, css, wait }
import ../helpers/controls { choose, filters, flakes_shown, stars_of }
import ../helpers/fixtures { album_at, ready_game }
import ../helpers/saves { open_older_save_on_phone, stored_in }

with test_tabs

// Puts a finger so far along a slider, moves it by each step in turn, and lifts it. Returns how far
// the page scrolled meanwhile.
fn swipe(tab: BrowserTab, slider: Str, along: F64, steps: [(F64, F64)]) -> F64 {
  box = tab.bounding_box(slider)
  var x = along * box.width, y = box.height / 2.0
  tab.finger_down(slider, x, y)
  top = tab.bounding_box(slider).y
  for (right, down) in steps {
    x += right
    y += down
    tab.finger_move(slider, x, y + top - tab.bounding_box(slider).y)
  }

  tab.finger_up()
  wait(600ms)
  top - tab.bounding_box(slider).y
}

const straight_up = [(0.0, -200.0)]

fn ready_phone() -> BrowserTab {
  tab = open_older_save_on_phone(album_at(ready_game()))
  choose(tab, "D")
  tab
}

test "a swipe up from the grain slider scrolls the page, and costs no star" {
  set_time_limit(120s)
  tab = ready_phone()
  expect swipe(tab, "Grain of D", 0.4, straight_up) > 0.0
  expect flakes_shown(tab)[3] == "3 sheets 0°" and tab.value("Grain of D") == "0"
  tab.reload()
  expect flakes_shown(tab)[3] == "3 sheets 0°"
  tab.click("Lift the veil")
  expect stars_of(tab, 1) == "3 of 3 stars"
}

test "a tap sets a slider, and a drag along it sets it on the way" {
  set_time_limit(120s)
  tab = ready_phone()
  expect swipe(tab, "Grain of D", 0.4, []) == 0.0 and flakes_shown(tab)[3] == "3 sheets 60°"
  box = tab.bounding_box("Grain of D")
  tab.finger_down("Grain of D", 0.4 * box.width, box.height / 2.0)
  tab.finger_move("Grain of D", box.width, box.height / 2.0)
  expect flakes_shown(tab)[3] == "3 sheets 165°"
  tab.finger_up()
  expect flakes_shown(tab)[3] == "3 sheets 165°" and tab.value("Grain of D") == "165"
}

test "a swipe up from a filter's slider leaves the filters" {
  set_time_limit(120s)
  tab = ready_phone()
  tab.click("Window 2")
  tab.click("Window 1")
  expect swipe(tab, "Top filter", 0.4, straight_up) > 0.0 and filters(tab) == "30 120"
}

test "a swipe up from the studio's sliders leaves the draft" {
  set_time_limit(120s)
  tab = ready_phone()
  tab.click("Make a window")
  for slider in ["Turn the outline of A", "Grain of A"] {
    expect swipe(tab, slider, 0.4, straight_up) > 0.0
  }

  expect tab.value("Turn the outline of A") == "0" and flakes_shown(tab)[0] == "4 sheets 45°"
}

// The last two are nearly as flat as a swipe can be, and still scroll.
const swipes: List<List<(F64, F64)>> = [
  [(0.0, -120.0)],
  [(4.0, 0.0), (-30.0, -120.0)],
  [(0.0, -48.0), (80.0, 0.0)],
  [(63.0, -64.0)],
  [(-63.0, -64.0)],
]

test "no swipe that scrolls the page from any slider changes what's shown or saved" {
  set_time_limit(300s)
  tab = ready_phone()
  match each("game", "studio", "unveiled") {
    "game" => for button in ["Window 3", "Test flake in"] { tab.click(button) }
    "studio" => for button in ["Make a window", "Test flake in"] { tab.click(button) }
    else => tab.click("Lift the veil")
  }

  tab.resize(360, 500)
  wait(2s)
  before = (tab.screen(), stored_in(tab))
  for label in tab.texts(css(".slider > :first-child")) {
    slider = if label == "Turn" { "Turn the outline of A" } else { label }
    for index, steps in swipes {
      tab.scroll_by(css("html"), 0.0, -2000.0)
      expect swipe(tab, slider, 0.15 + 0.17 * F64(index), steps) > 0.0
      expect (tab.screen(), stored_in(tab)) == before
    }
  }

  // A slider of another make would be missed above.
  expect tab.count(css(".slider input")) == tab.count(css("input[type=range]"))
}

test "a finger that rests on the grain slider while another flake is chosen sets neither" {
  tab = ready_phone()
  before = flakes_shown(tab)
  tab.finger_down("Grain of D", 60.0, tab.bounding_box("Grain of D").height / 2.0)
  tab.press_in(css(".flake:nth-child(3)"), "enter")
  tab.finger_up()
  expect flakes_shown(tab) == before
}
