import test_tabs { BrowserTab, css }
import ../helpers/canvases { color_on, drag_on, slide, studio_scope, touch }
import ../helpers/controls { choose, flakes_shown, open_studio, position }
import ../helpers/saves { open_buried_disc }
import ../rules/shape { at }

with test_tabs

fn guide(tab: BrowserTab) -> Text { tab.texts(css(".guide")).join("") }

test "a flake is dragged in steps of 5, is named while it's crowded, and stops at the edge" {
  set_time_limit(120s)
  tab = open_studio()
  drag_on(tab, studio_scope, at(40, 10), at(-4, 11))
  expect position(tab) == "B is at (-20, 0)"
  expect guide(tab) == "Flakes A and B each need a larger part that lies alone."
  expect tab.is_visible("Too crowded: A and B") and tab.is_disabled("Hide it for a friend")
  drag_on(tab, studio_scope, at(-20, 0), at(25, 0))
  expect position(tab) == "B is at (25, 0)" and guide(tab).starts_with("Every flake has a part")
  expect tab.is_enabled("Hide it for a friend")
  drag_on(tab, studio_scope, at(25, 0), at(130, 0))
  expect position(tab) == "B is at (65, 0)"
  expect flakes_shown(tab) == ["4 sheets 45°", "3 sheets 45°"]
}

test "a flake moves by the arrow buttons and keys, and stops at the edge" {
  set_time_limit(120s)
  tab = open_studio()
  choose(tab, "B")
  for _ in 0..10 { tab.press("right") }
  expect position(tab) == "B is at (65, 0)"
  for way in ["left", "left", "up", "up", "down", "right"] { tab.click("Move {way}") }
  expect position(tab) == "B is at (60, -5)"
  tab.press_in(css("#own"), "left")

  // A slider keeps its own keys.
  tab.press_in("Grain of B", "right")
  expect position(tab) == "B is at (55, -5)" and tab.value("Grain of B") == "60"
}

test "a finger carries a flake on a phone, until any flake is removed" {
  set_time_limit(120s)
  tab = open_studio()
  tab.resize(360, 740)
  tab.click("Add a flake")
  touch(tab, studio_scope, at(-40, 0))
  slide(tab, studio_scope, at(-50, 30))
  expect position(tab) == "A is at (-35, 30)"
  tab.press_in("Remove flake A", "enter")
  slide(tab, studio_scope, at(-50, -30))
  expect position(tab) == "A is at (25, 0)"
  expect not tab.overflows_horizontally(css("html"))
}

test "a buried flake can be pulled out by any part of it, once it's chosen" {
  set_time_limit(120s)
  tab = open_buried_disc()
  choose(tab, "C")
  drag_on(tab, studio_scope, at(24, 0), at(24, 70))
  expect position(tab) == "C is at (0, 70)"
}

test "an outline is shaped, sized and turned, and its grain stays as it was" {
  set_time_limit(120s)
  tab = open_studio()
  tab.click("Triangle")
  lit = color_on(tab, studio_scope, at(-26, -34))
  expect lit != (0, 0, 0) and color_on(tab, studio_scope, at(-26, 37)) == (0, 0, 0)
  tab.type("Turn the outline of A", "180")
  expect color_on(tab, studio_scope, at(-26, 37)) == lit
  expect color_on(tab, studio_scope, at(-26, -34)) == (0, 0, 0)
  expect flakes_shown(tab)[0] == "4 sheets 45°"

  choose(tab, "B")
  for _ in 0..8 { tab.press("right") }
  tab.click("Large")
  expect position(tab) == "B is at (55, 0)"
}

test "an arrow key moves nothing while Ctrl or Alt is held" {
  tab = open_studio()
  for keys in ["ctrl+down", "alt+down"] {
    tab.press_in(css("#own"), keys)
    expect position(tab) == "A is at (-25, 0)"
  }

  tab.press_in(css("#own"), "down")
  expect position(tab) == "A is at (-25, 5)"
}
