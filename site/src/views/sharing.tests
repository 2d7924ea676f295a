import test_tabs { css, open_tab }
import ../helpers/controls {
  address_of, is_open, stars_at_stake, stars_of, win_two_moons, window_count,
}
import ../helpers/fixtures { two_moons }
import ../helpers/saves { open_made }

with test_tabs

test "a link that's copied after a win carries no progress, and opening it again hands none back" {
  set_time_limit(180s)
  maker = open_made([two_moons()])
  win_two_moons(maker)
  maker.click("Copy the link")
  link = maker.copied() else panic("nothing was copied")
  expect maker.is_visible("Copied.")
    and link.starts_with("http")
    and link.ends_with(address_of(two_moons()))

  friend = open_tab(address_of(two_moons()), browser: "friend")
  expect is_open(friend, 7) and friend.is_visible("3 of 3 left") and friend.address() == "/"
  expect stars_of(friend, 7) == "0 of 3 stars" and not friend.screen().contains("Two moons")
  friend.click("Take a snapshot")
  friend.click("Lift the veil")
  friend.click("Window 1")
  friend.visit(address_of(two_moons()))
  for tab in [friend, open_tab(address_of(two_moons()), browser: "friend")] {
    expect window_count(tab) == 7 and is_open(tab, 7) and tab.is_visible("2 of 3 left")
    expect stars_at_stake(tab) == "2 of 3 stars"
  }
}

type NoClipboard {}

NoClipboard is Copier {
  fn write(self, _: Str) -> Copier.write { :refused }
}

test "the link is shown if the browser won't copy it" with Copier = NoClipboard {} {
  set_time_limit(120s)
  tab = open_made([two_moons(), two_moons("Other")])
  tab.resize(360, 740)
  tab.click("Copy the link")
  expect tab.value("The link").ends_with(address_of(two_moons())) and tab.is_focused("The link")
  expect not tab.overflows_horizontally(css("html"))
  tab.click("Window 8")
  expect not tab.is_visible("The link")
}
