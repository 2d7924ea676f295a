import test_tabs { css, open_tab }
import ../helpers { color_on, drag_on, filters, hidden_scope, point_on, slide, touch, turn }
import ../rules/shape { at, polar }

with test_tabs

test "dragging a ring turns both filters, or just one if they're unlinked" {
  tab = open_tab("/")
  drag_on(tab, hidden_scope, polar(108.0, 200.0), polar(108.0, 232.0))
  expect filters(tab) == "30 120"
  tab.click("Turn together")
  drag_on(tab, hidden_scope, polar(119.0, 10.0), polar(119.0, -35.0))
  expect filters(tab) == "30 75"
  point_on(tab, hidden_scope, polar(119.0, 90.0))
  expect filters(tab) == "30 75"
}

test "a ring's tab is drawn at its angle" {
  tab = open_tab("/")
  turn(tab, "Bottom filter", 30)
  expect color_on(tab, hidden_scope, polar(108.0, 39.5)) == (227, 183, 102)
  expect color_on(tab, hidden_scope, polar(119.0, 127.0)) == (143, 207, 221)
}

test "a second finger is ignored, and an interrupted touch lets go" {
  tab = open_tab("/")
  touch(tab, hidden_scope, polar(108.0, 0.0))
  touch(tab, hidden_scope, polar(119.0, 180.0), finger: 2)
  slide(tab, hidden_scope, polar(119.0, 240.0), finger: 2)
  tab.finger_up(finger: 2)
  expect filters(tab) == "0 90"
  slide(tab, hidden_scope, polar(108.0, 15.0))
  tab.cancel_touch()
  drag_on(tab, hidden_scope, polar(108.0, 90.0), polar(108.0, 120.0))
  expect filters(tab) == "45 135"
}

test "the hidden stack is lit only at the angles of a snapshot" {
  tab = open_tab("/")
  empty_stage = at(-60, -50)
  unlit = color_on(tab, hidden_scope, empty_stage)
  tab.click("Take a snapshot")
  expect color_on(tab, hidden_scope, empty_stage) == (0, 0, 0)
  expect tab.texts(css("#hidden small")) == ["snapshot 1"]
  turn(tab, "Bottom filter", 15)
  expect color_on(tab, hidden_scope, empty_stage) == unlit and unlit != (0, 0, 0)
  expect tab.texts(css("#hidden small")) == ["no snapshot at these angles"]
}
