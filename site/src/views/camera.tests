import test_tabs { css, wait }
import ../helpers/canvases { color_on, hidden_scope }
import ../helpers/controls { filters, snap_at, turn }
import ../helpers/saves { open_window }
import ../rules/shape { at, stage_radius }

with test_tabs

const jib = at(-22, 22)

test "the snapshots count down, and none is spent twice on the same angles" {
  tab = open_window(:tulip)
  expect tab.is_visible("4 of 4 left")
  tab.double_click("Take a snapshot")
  expect tab.is_visible("3 of 4 left") and tab.is_disabled("Take a snapshot")
  for bottom in [15, 30, 120] { snap_at(tab, bottom) }
  turn(tab, "Bottom filter", 60)
  expect tab.is_visible("0 of 4 left") and tab.is_disabled("Take a snapshot")
  expect tab.texts(css(".snapshot small")) == ["0° 90°", "15° 105°", "30° 120°", "120° 30°"]

  tab.reload()
  expect tab.is_visible("0 of 4 left")
}

test "choosing a snapshot turns the filters back, and shows it again" {
  tab = open_window(:sailboat)
  snap_at(tab, 0)
  first = color_on(tab, hidden_scope, jib)
  snap_at(tab, 45)
  second = color_on(tab, hidden_scope, jib)
  expect second != first
  expect color_on(tab, css(".snapshot:nth-child(1) canvas"), jib, reach: stage_radius) == first
  expect color_on(tab, css(".snapshot:nth-child(2) canvas"), jib, reach: stage_radius) == second

  tab.click("Snapshot 1: filters at 0° and 90°")
  wait(1s)
  expect filters(tab) == "0 90" and color_on(tab, hidden_scope, jib) == first
}
