import test_tabs { css, open_tab }
import ../helpers/canvases { color_on, studio_scope }
import ../helpers/controls { build_flake, choose, flakes_shown, open_studio, snap_at, turn }
import ../helpers/saves { open_buried_disc, open_window }
import ../rules/optics { Flake, Setting, color_of }
import ../rules/shape { at }

with test_tabs

// The color that the chart gives for so many sheets, at their brightest.
fn chart(sheets: Int) -> (Int, Int, Int) {
  color = color_of([Flake { sheets, grain: 45 }], Setting {}.pose())
  (color.red, color.green, color.blue)
}

// These lie between the rules along the chosen flake's grain.
const in_a = at(-40, -21)
const in_both = at(0, 4)
const in_b = at(40, -13)

test "the first draft is lit, its overlap adds or takes away sheets, and a reload keeps it" {
  set_time_limit(120s)
  tab = open_studio()
  expect flakes_shown(tab) == ["4 sheets 45°", "3 sheets 45°"]
  expect [in_a, in_b, in_both].map(point => color_on(tab, studio_scope, point))
    == [4, 3, 7].map(chart)

  build_flake(tab, "B", 3, 135)
  expect tab.is_disabled("Remove flake B")
  tab.reload()
  expect flakes_shown(tab) == ["4 sheets 45°", "3 sheets 135°"]
    and tab.is_disabled("Remove flake A")
  expect [in_a, in_b, in_both].map(point => color_on(tab, studio_scope, point))
    == [4, 3, 1].map(chart)
}

test "the studio has the filters and the test flake, and leaves the game that was open alone" {
  set_time_limit(120s)
  tab = open_window(:sailboat)
  snap_at(tab, 30)
  before = flakes_shown(tab)
  tab.click("Make a window")
  expect not tab.is_visible("Start over")
  build_flake(tab, "A", 5, 45)
  tab.click("Test flake in")
  turn(tab, "Test flake", 45)
  expect color_on(tab, studio_scope, in_b) == chart(4)

  tab.click("Window 1")
  tab.reload()
  expect flakes_shown(tab) == before and tab.is_visible("5 of 6 left")
  expect tab.is_visible("Start over") and not tab.is_visible("Test flake in")
}

test "flakes are added on top up to nine, and letters close up when one is removed" {
  set_time_limit(120s)
  tab = open_studio()
  for _ in 0..7 { tab.click("Add a flake") }
  expect tab.is_disabled("Add a flake") and tab.is_visible("Grain of I")
  tab.click("Remove flake I")
  choose(tab, "A")
  tab.click("Remove flake A")
  expect tab.texts(css(".letter")) == ["A", "B", "C", "D", "E", "F", "G"]
  expect flakes_shown(tab)[..2] == ["3 sheets 45°", "5 sheets 45°"]
}

test "the studio names just the flake that two others cover together" {
  expect open_buried_disc().texts(css(".guide")) == ["Flake C needs a larger part that lies alone."]
}

test "two tabs share one draft, even if one removes the flake that the other has chosen" {
  set_time_limit(120s)
  first = open_studio()
  first.click("Add a flake")
  second = open_tab("/")
  build_flake(second, "B", 8, 15)
  choose(second, "A")
  second.click("Remove flake A")
  build_flake(first, "B", 2, 60)
  for tab in [first, second] { expect flakes_shown(tab) == ["8 sheets 15°", "2 sheets 60°"] }
}
