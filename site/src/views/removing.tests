import test_tabs { open_tab, role }
import ../helpers/controls {
  address_of, choose, hide, is_open, remove_open_window, stars_of, win_two_moons, window_count,
}
import ../helpers/fixtures { full_album, nine_discs, plain_design, two_moons }
import ../helpers/saves { open_made, open_older_save, save_unheard, saved_album }
import ../rules/optics { Setting }

with test_tabs

test "removing asks first, and those after it close up with their games and stars" {
  set_time_limit(180s)
  tab = open_older_save(full_album())
  expect not tab.is_visible("Remove this window") and not tab.is_visible("Copy the link")
  tab.click("Window 9")
  tab.click("Lift the veil")
  win_two_moons(tab)
  tab.click("Window 8")
  tab.click("Remove this window")
  expect tab.has_text(role(:dialog), "Remove window 8?") and not tab.screen().contains("No. 8")
  tab.press("escape")
  expect window_count(tab) == 12
  remove_open_window(tab)
  expect window_count(tab) == 11 and is_open(tab, 1)
  expect stars_of(tab, 8) == "2 of 3 stars" and stars_of(tab, 9) == "0 of 3 stars"
  tab.click("Window 8")
  expect tab.is_visible("No. 9")

  tab.click("Make a window")
  hide(tab, "Last", snapshots: 6)
  expect is_open(tab, 12) and tab.is_visible("6 of 6 left")
}

test "a removed window stays gone after a reload, and its link starts it afresh" {
  set_time_limit(120s)
  tab = open_tab(address_of(two_moons()))
  win_two_moons(tab)
  remove_open_window(tab)
  tab.reload()
  expect window_count(tab) == 6
  tab.visit(address_of(two_moons()))
  expect tab.is_visible("3 of 3 left") and stars_of(tab, 7) == "0 of 3 stars"
}

test "a tab leaves a window that another removes, and its instruments don't follow" {
  set_time_limit(120s)
  first = open_made([plain_design(nine_discs)])
  second = open_tab("/")
  choose(second, "I")
  second.click("Test flake in")
  remove_open_window(first)
  expect is_open(second, 1) and second.is_visible("Grain of A")
  expect second.is_enabled("Take a snapshot")
  first.click("Window 3")
  expect is_open(second, 1)
}

test "a move from a tab that slept through a removal lands on its own window, or on none" {
  set_time_limit(180s)
  number = each(8, 9)
  tab = open_older_save(full_album())
  tab.click("Window {number}")
  var album = saved_album(tab)
  album.remove(two_moons("No. 8"))
  save_unheard(tab, album)
  tab.click("Take a snapshot")

  if number == 9 { album.play(:made(two_moons("No. 9")), :snap(Setting {})) }
  expect saved_album(tab) == album
  expect is_open(tab, if number == 9 { 8 } else { 1 })
}

test "a question that's answered after its window has gone changes no other" {
  set_time_limit(180s)
  first = open_made([two_moons(), two_moons("Other")])
  win_two_moons(first)
  second = open_tab("/")
  (button, answer) = each(("Start over", "Veil it again"), ("Remove this window", "Remove it"))
  second.click(button)
  remove_open_window(first)
  first.click("Take a snapshot")
  second.click(answer)
  expect window_count(first) == 7 and first.is_visible("5 of 6 left")
}
