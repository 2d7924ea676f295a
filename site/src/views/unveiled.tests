import test_tabs { css, wait }
import ../helpers/canvases { color_on }
import ../helpers/controls {
  build_flake, copy_answer, filters, hide, save_picture_and_wait, snap_at, stars_won, turn,
}
import ../helpers/saves { open_older_save, open_window }
import ../rules/album { Album }
import ../rules/dealing { deal }
import ../rules/shape { at }

with test_tabs

const jib = at(-30, 8)

test "a matching stack unveils a window in its own colors, even with a twin grain" {
  set_time_limit(120s)
  tab = open_window(:sailboat)
  snap_at(tab, 0)
  copy_answer(tab, :sailboat)
  build_flake(tab, "C", 9, 45)
  tab.click("Lift the veil")
  expect tab.is_visible("The Sailboat") and tab.is_visible("1 snapshot, 1 try")
  expect stars_won(tab) == "3 of 3 stars"
  expect filters(tab) == "60 150"  // No other angle lights these grains as well.
  turn(tab, "Bottom filter", 0)
  expect color_on(tab, css(".rose canvas"), jib, reach: rose_radius) == (0, 245, 116)
  turn(tab, "Bottom filter", 45)
  expect color_on(tab, css(".rose canvas"), jib, reach: rose_radius) == (0, 0, 0)

  tab.reload()
  save_picture_and_wait(tab)
  expect tab.downloads() is [file]
    and file.name == "mica-sailboat.png"
    and file.body[1..4] == "PNG".bytes
}

test "the filters spin until a hand takes one" {
  set_time_limit(120s)
  tab = open_window(:sailboat)
  copy_answer(tab, :sailboat)
  tab.click("Lift the veil")
  turn(tab, "Bottom filter", 0)
  tab.click("Spin the filters")
  wait(1200ms)
  expect filters(tab) == "45 135"
  turn(tab, "Bottom filter", 15)
  wait(1s)
  expect filters(tab) == "15 105"
}

test "the plaque says when every window is unveiled, and offers a new deal only in our six" {
  set_time_limit(180s)
  var album = Album(0)
  for picture in Picture.all {
    for i, flake in deal(picture, Int(picture)) { album.play(:ours(picture), :set_flake(i, flake)) }
    album.play(:ours(picture), :unveil)
  }

  last_line = css(".plaque > :last-child")
  tab = open_older_save(album)
  expect tab.texts(last_line)
    == ["You've unveiled every window. Start one over, and it's dealt in new colors."]

  tab.click("Make a window")
  hide(tab, "a", snapshots: 4)
  tab.click("Window 1")
  expect tab.texts(last_line) == ["Go on to window 7"]
  tab.click("Go on to window 7")
  build_flake(tab, "B", 3, 45)
  tab.click("Lift the veil")
  expect tab.texts(last_line) == ["You've unveiled every window."]
}
