import test_tabs { BrowserTab, css, open_tab }
import ../helpers/canvases { color_on, drag_on, hidden_scope, own_scope, slide, touch }
import ../helpers/controls { build_flake, choose, flakes_shown, snap_at, turn }
import ../helpers/saves { open_window }
import ../rules/shape { at, polar }

with test_tabs

const jib = at(-22, 22)
const hull = at(30, 54)
const sun_behind_sail = at(18, -34)
const grain_slider = css(".grain input")

test "a flake takes the chart's color, and dims as its grain lines up" {
  tab = open_window(:sailboat)
  build_flake(tab, "C", 9, 135)
  build_flake(tab, "D", 1, 0)
  expect flakes_shown(tab) == ["4 sheets 45°", "6 sheets 30°", "9 sheets 135°", "1 sheet 0°"]
  expect color_on(tab, own_scope, jib) == (0, 245, 116)
  for shade, bottom in [0, 15, 30] {
    turn(tab, "Bottom filter", bottom)
    (red, green, blue) = color_on(tab, own_scope, jib)
    swatch = css(".chart button:nth-child(9) .shades :nth-child({shade + 1})")
    expect tab.attribute(swatch, "style") == "background-color: rgb({red}, {green}, {blue});"
  }

  turn(tab, "Bottom filter", 45)
  expect color_on(tab, own_scope, jib) == (0, 0, 0)
}

test "matching flakes overlap in the same color on both stages" {
  tab = open_window(:sailboat)
  snap_at(tab, 30)
  expect color_on(tab, own_scope, sun_behind_sail) != color_on(tab, hidden_scope, sun_behind_sail)
  build_flake(tab, "A", 3, 90)
  build_flake(tab, "B", 7, 105)
  build_flake(tab, "C", 1, 0)
  expect color_on(tab, own_scope, sun_behind_sail) == color_on(tab, hidden_scope, sun_behind_sail)
}

test "a stroke combs a grain, but a click or a stroke on the hidden stack only chooses" {
  tab = open_window(:sailboat)
  drag_on(tab, own_scope, hull, hull + at(3, 2))
  expect tab.value("Grain of D") == "135"
  drag_on(tab, hidden_scope, jib, jib + at(0, -30))
  expect tab.value("Grain of C") == "150"
  drag_on(tab, own_scope, hull, hull + at(-26, 15))
  expect tab.value("Grain of D") == "30"
  tab.click("Turn the grain 90°")
  expect tab.value("Grain of D") == "120"
}

test "a stroke stays on its flake when a second finger chooses another" {
  tab = open_window(:sailboat)
  touch(tab, own_scope, hull)
  touch(tab, hidden_scope, jib, finger: 2)
  slide(tab, own_scope, hull + at(20, 0))
  expect flakes_shown(tab)[2..] == ["7 sheets 150°", "5 sheets 0°"]
}

type Drag = stroke | slider

fn Drag.press(self, tab: BrowserTab) {
  match self {
    :stroke => touch(tab, own_scope, hull)
    :slider => {
      // A finger that has only landed may yet scroll, and sets nothing.
      middle = tab.bounding_box(grain_slider).height / 2.0
      tab.finger_down(grain_slider, 10.0, middle)
      tab.finger_move(grain_slider, 35.0, middle)
    }
  }
}

fn Drag.move(self, tab: BrowserTab) {
  match self {
    :stroke => slide(tab, own_scope, hull + at(0, -20))
    :slider => tab.finger_move(grain_slider, 70.0, tab.bounding_box(grain_slider).height / 2.0)
  }
}

test "no drag changes a flake that it didn't start on, however another is chosen meanwhile" {
  set_time_limit(120s)
  drag = each(Drag.all)
  tab = open_window(:sailboat)
  choose(tab, "D")
  before = flakes_shown(tab)
  drag.press(tab)
  match each("hidden stage", "own stage", "keyboard") {
    "hidden stage" => touch(tab, hidden_scope, jib, finger: 2)
    "own stage" => touch(tab, own_scope, jib, finger: 2)
    else => tab.press_in(css(".flake:nth-child(3)"), "enter")
  }

  drag.move(tab)
  after = flakes_shown(tab)
  expect after[..3] == before[..3] and after[3] != before[3]
}

test "two tabs build one stack, and share one roll of snapshots" {
  set_time_limit(120s)
  first = open_window(:tulip)
  second = open_tab("/")
  build_flake(first, "A", 2, 15)
  build_flake(second, "B", 8, 75)
  for bottom in [0, 15] {
    snap_at(first, bottom)
    snap_at(second, bottom + 60)
  }

  for tab in [first, second] {
    expect flakes_shown(tab)[..2] == ["2 sheets 15°", "8 sheets 75°"]
    expect tab.is_visible("0 of 4 left")
  }
}

test "the chosen flake is ruled along its grain, and its letter lies on it" {
  tab = open_window(:sailboat)
  build_flake(tab, "B", 4, 30)

  // One of the rules runs through the middle of the stage, and they're 5 apart.
  for distance in [10.0, 17.0, 24.0, 31.0] {
    on_rule = polar(distance, 30.0)
    (ruled, _, _) = color_on(tab, own_scope, on_rule + polar(15.0, -60.0))
    (between, _, _) = color_on(tab, own_scope, on_rule + polar(17.5, -60.0))
    expect ruled > between + 20
  }

  stage = tab.bounding_box(own_scope)
  label = tab.bounding_box(css("#own .letter.chosen", text: "B"))
  scale = stage.width / 274.0
  expect (label.x + label.width / 2.0 - stage.x).is_near((137.0 + 22.0) * scale, 1.0)
  expect (label.y + label.height / 2.0 - stage.y).is_near((137.0 + 12.0) * scale, 1.0)
}
