// visit.tests has the windows that come late, with the other races between tabs.
import test_tabs { css, role }
import ./helpers/controls {
  address_of, build_flake, flakes_shown, gallery_is_full, hide, is_open, remove_open_window,
  snap_at, window_count,
}
import ./helpers/fixtures { full_album, two_moons }
import ./helpers/saves { open_older_save, open_window, stored_in }
import ./rules/link { code_of, unhideable_codes }

with test_tabs

test "a link that's cut short, or that the studio couldn't hide, gets a message and changes nothing" {
  set_time_limit(180s)
  tab = open_window(:sailboat)
  snap_at(tab, 30)
  tab.click("Make a window")
  build_flake(tab, "A", 9, 15)
  before = stored_in(tab)
  code = code_of(two_moons())
  for bad in [code[..code.size - 5], code[..1], "%FF"].map(stump => "{stump}")
      + unhideable_codes() {
    tab.visit("/#{bad}")
    expect tab.texts(role(:alert)) == ["That link isn't a window that we can open."]
    expect stored_in(tab) == before and flakes_shown(tab)[0] == "9 sheets 15°"
    tab.click("Dismiss")
    expect tab.count(role(:alert)) == 0
  }
}

test "a full gallery refuses a new link or a draft, which stays, but goes to a window that it has" {
  set_time_limit(180s)
  tab = open_older_save(full_album())
  tab.resize(360, 740)
  tab.click("Make a window")
  build_flake(tab, "A", 9, 15)
  hide(tab, "One too many")
  expect tab.texts(role(:alert)) == [gallery_is_full]
  tab.click("Cancel")
  tab.visit(address_of(two_moons()))
  expect tab.texts(role(:alert)) == [gallery_is_full] and flakes_shown(tab)[0] == "9 sheets 15°"
  tab.visit(address_of(two_moons("No. 9")))
  expect is_open(tab, 9) and window_count(tab) == 12 and tab.count(role(:alert)) == 0
  expect not tab.overflows_horizontally(css("html"))
}

test "a full gallery says so before a title is typed, and a link's message stays until a removal" {
  set_time_limit(120s)
  tab = open_older_save(full_album())
  tab.click("Make a window")
  tab.click("Hide it for a friend")
  expect tab.texts(role(:alert)) == [gallery_is_full]
  tab.click("Cancel")
  expect tab.count(role(:alert)) == 0
  tab.visit(address_of(two_moons()))
  expect tab.texts(role(:alert)) == [gallery_is_full]
  tab.click("Window 8")
  expect tab.texts(role(:alert)) == [gallery_is_full]
  remove_open_window(tab)
  expect tab.count(role(:alert)) == 0 and window_count(tab) == 11
}
