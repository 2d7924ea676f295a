import test_tabs { css }
import ../helpers/canvases { color_on, hidden_scope, own_scope }
import ../helpers/controls { build_flake, snap_at, turn }
import ../helpers/saves { open_window }
import ../rules/shape { at }

with test_tabs

// The hidden goldfish's body has 3 sheets at 135°.
const body = at(50, 0)

test "the test flake shifts a color a step up or down the chart, on both stages" {
  tab = open_window(:fish)
  build_flake(tab, "E", 3, 45)
  build_flake(tab, "A", 1, 0)
  snap_at(tab, 0)
  expect color_on(tab, own_scope, body) == (220, 158, 0)
  expect color_on(tab, hidden_scope, body) == (220, 158, 0)

  tab.click("Test flake in")
  snap_at(tab, 0)
  expect color_on(tab, own_scope, body) == (48, 47, 215)
  expect color_on(tab, hidden_scope, body) == (254, 255, 229)
  expect tab.texts(css(".snapshot small")) == ["0° 90°", "0° 90° 45°"]
}

test "the page warns when the test flake would do nothing" {
  tab = open_window(:fish)
  without = color_on(tab, own_scope, body)
  tab.click("Test flake in")
  expect not tab.has_text(css(".camera"), "does nothing")
  turn(tab, "Test flake", 0)
  expect tab.has_text(css(".camera"), "does nothing") and color_on(tab, own_scope, body) == without
}

test "the first windows have no test flake" {
  expect not open_window(:tulip).is_visible("Test flake in")
}
