import test_tabs { css, open_tab, role }
import ./helpers/controls {
  build_flake, choose, copy_answer, filters, hide, is_in_studio, is_open, remove_open_window,
  snap_at, stars_of, stars_won,
}
import ./helpers/saves { open_window }

with test_tabs

test "each window keeps its own work, and its instruments don't follow the visitor" {
  tab = open_window(:peacock)
  choose(tab, "I")
  tab.click("Test flake in")
  snap_at(tab, 30)
  tab.click("Window 1")
  expect tab.is_visible("6 of 6 left") and tab.count(css(".flake")) == 4
  expect tab.is_visible("Grain of A") and tab.is_enabled("Take a snapshot")
  tab.reload()
  expect tab.is_visible("6 of 6 left")

  tab.click("Window 6")
  expect tab.is_visible("2 of 3 left") and tab.value("Test flake") == "75"
  tab.reload()
  expect filters(tab) == "30 120"
}

test "starting over asks first" {
  tab = open_window(:sailboat)
  snap_at(tab, 30)
  tab.click("Start over")
  tab.press("escape")
  expect tab.is_visible("5 of 6 left")
  tab.click("Start over")
  tab.click("Deal a new stack")
  expect tab.is_visible("6 of 6 left") and filters(tab) == "0 90"
}

test "an unveiled window leads to the next, and its stars outlast a new deal" {
  set_time_limit(120s)
  tab = open_window(:tulip)
  copy_answer(tab, :tulip)
  tab.click("Lift the veil")
  expect tab.texts(css(".gallery button")) == ["1", "", "3", "4", "5", "6"]
  tab.click("Go on to window 3")
  expect tab.has_text(css(".guide"), "Now you have a test flake")

  tab.click("Window 2")
  expect tab.is_visible("The Tulip")
  tab.click("Start over")
  tab.click("Deal a new stack")
  expect tab.is_visible("4 of 4 left")
  expect stars_of(tab, 2) == "3 of 3 stars"
}

test "the placard opens and closes" {
  tab = open_tab("/")
  tab.click("How it works")
  expect tab.has_text(role(:dialog), "Darkness gives the grain")
  for button in ["Make a window", "Copy the link", "Copy to the studio"] {
    expect tab.has_text(role(:dialog), button)
  }

  expect tab.texts(css(".legend")) == [
    "≠ differs from a snapshot",
    "matches alone, but not in an overlap",
    "? matches, but so would another",
    "90? matches, but may be 90° out",
    "pinned down",
  ]
  tab.click("Back to the mica")
  expect tab.count(role(:dialog)) == 0
}

test "the page stands up to a visitor who presses everything" {
  set_time_limit(180s)
  tab = open_tab("/")
  tab.set_frame_rate(5)
  tab.run_random_steps(60)
  expect tab.has_text(css("body"), "Colors in Clear Mica")
}

test "both screens fit a phone" {
  set_time_limit(120s)
  tab = open_window(:fish)
  tab.resize(360, 740)
  tab.click("Test flake in")
  snap_at(tab, 120)
  expect not tab.overflows_horizontally(css("html"))
  copy_answer(tab, :fish)
  tab.click("Lift the veil")
  expect tab.is_visible("The Goldfish") and not tab.overflows_horizontally(css("html"))
  expect tab.bounding_box(css(".rose")).y >= 0.0
}

test "a reload stays at a made window, and removing that goes back to the last of our six" {
  set_time_limit(120s)
  tab = open_tab("/")
  tab.click("Window 3")
  tab.click("Make a window")
  hide(tab, "a", snapshots: 4)
  tab.reload()
  expect is_open(tab, 7)
  remove_open_window(tab)
  expect is_open(tab, 3)
  tab.reload()
  expect is_open(tab, 3)
}

test "a tab stays where it is, and a reload goes to where any tab went last" {
  set_time_limit(120s)
  (first, second) = (open_tab("/"), open_tab("/"))
  first.click("Window 4")
  second.click("Make a window")
  expect is_open(first, 4) and not is_in_studio(first)
  first.reload()
  expect not is_open(first, 4) and is_in_studio(first)
}

test "the example in README.md runs as it's written" {
  set_time_limit(120s)
  tab = open_tab(
    "/#gi5C2XCiAizhl_AYHgcYeAWD7SRsLbmVA0lUd28gbW9vbnOiBTFDH4fmnout-LIAwGwJwNniOBgAAMBsCcDZ4hgZAAgkc3AZ"
  )
  expect is_open(tab, 7)
  tab.click("Test flake in")
  for bottom in [0, 30, 60] { snap_at(tab, bottom) }
  build_flake(tab, "A", 7, 30)
  expect tab.texts(css("button.pair")) == ["1 =", "2 =", "3 ="]
  build_flake(tab, "B", 5, 120)
  expect tab.has_text(css(".guide"), "Lift the veil!")
  tab.click("Lift the veil")
  expect tab.is_visible("Two moons") and stars_won(tab) == "3 of 3 stars"
}
