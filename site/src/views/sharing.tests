import json
import test_tabs { BrowserTab, css, open_blank_tab, open_tab, role }
import ../helpers { choose, cut, flakes_shown, hide, open_album, open_window, snap_at, stars_of }
import ../rules/design { plain_design, two_moons }
import ../rules/link { unhideable_codes }
import ../rules/optics { Setting }
import ../rules/room { nine_discs }
import ../rules/shelf { full_album }
import ./hiding { open_made, win_two_moons }

with test_tabs

fn address_of(design: Design) -> Text { "/#{code_of(design)}" }
fn window_count(tab: BrowserTab) -> Int { tab.count(css(".gallery button")) }

fn is_open(tab: BrowserTab, window: Int) -> Bool {
  tab.attribute("Window {window}", "aria-pressed") == "true"
}

test "a link that's copied after a win carries no progress, and opening it again hands none back" {
  set_time_limit(180s)
  maker = open_made([two_moons()])
  win_two_moons(maker)
  maker.click("Copy the link")
  link = maker.copied() else panic("nothing was copied")
  expect maker.is_visible("Copied.")
    and link.starts_with("http")
    and link.ends_with(address_of(two_moons()))

  friend = open_tab(address_of(two_moons()), browser: "friend")
  expect is_open(friend, 7) and friend.is_visible("3 of 3 left") and friend.address() == "/"
  expect stars_of(friend, 7) == "0 of 3 stars" and not friend.screen().contains("Two moons")
  friend.click("Take a snapshot")
  friend.click("Lift the veil")
  friend.click("Window 1")
  friend.visit(address_of(two_moons()))
  for tab in [friend, open_tab(address_of(two_moons()), browser: "friend")] {
    expect window_count(tab) == 7 and is_open(tab, 7) and tab.is_visible("2 of 3 left")
    expect tab.name_of(css(".veil .stars")) == "2 of 3 stars"
  }
}

test "a link that's cut short, or that the studio couldn't hide, gets a message and changes nothing" {
  set_time_limit(180s)
  tab = open_window(:sailboat)
  snap_at(tab, 30)
  tab.click("Make a window")
  cut(tab, "A", 9, 15)
  before = tab.stored(:local, "album")
  code = code_of(two_moons())
  for bad in [code[..code.size - 5], code[..1], "%FF"].map(stump => "{stump}")
      + unhideable_codes() {
    tab.visit("/#{bad}")
    expect tab.texts(role(:alert)) == ["That link isn't a window that we can open."]
    expect tab.stored(:local, "album") == before and flakes_shown(tab)[0] == "9 sheets 15°"
    tab.click("Dismiss")
    expect tab.count(role(:alert)) == 0
  }
}

test "a link doesn't hide the loss of a save" {
  tab = open_blank_tab()
  tab.store(:local, "album", "damaged")
  tab.visit(address_of(two_moons()))
  expect is_open(tab, 7) and tab.stored(:local, "album.unread") == "damaged"
  expect tab.texts(role(:alert))
    == ["Your saved games couldn't be read, so you're starting afresh."]
}

fn remove_open_window(tab: BrowserTab) {
  tab.click("Remove this window")
  tab.click("Remove it")
}

test "removing asks first, and those after it close up with their games and stars" {
  set_time_limit(180s)
  tab = open_album(full_album())
  expect not tab.is_visible("Remove this window") and not tab.is_visible("Copy the link")
  tab.click("Window 9")
  tab.click("Lift the veil")
  win_two_moons(tab)
  tab.click("Window 8")
  tab.click("Remove this window")
  expect tab.has_text(role(:dialog), "Remove window 8?") and not tab.screen().contains("No. 8")
  tab.press("escape")
  expect window_count(tab) == 12
  remove_open_window(tab)
  expect window_count(tab) == 11 and is_open(tab, 1)
  expect stars_of(tab, 8) == "2 of 3 stars" and stars_of(tab, 9) == "0 of 3 stars"
  tab.click("Window 8")
  expect tab.is_visible("No. 9")

  tab.click("Make a window")
  hide(tab, "Last", snapshots: 6)
  expect is_open(tab, 12) and tab.is_visible("6 of 6 left")
}

test "a removed window stays gone after a reload, and its link starts it afresh" {
  set_time_limit(120s)
  tab = open_tab(address_of(two_moons()))
  win_two_moons(tab)
  remove_open_window(tab)
  tab.reload()
  expect window_count(tab) == 6
  tab.visit(address_of(two_moons()))
  expect tab.is_visible("3 of 3 left") and stars_of(tab, 7) == "0 of 3 stars"
}

test "a tab leaves a window that another removes, and its instruments don't follow" {
  set_time_limit(120s)
  first = open_made([plain_design(nine_discs)])
  second = open_tab("/")
  choose(second, "I")
  second.click("Test flake in")
  remove_open_window(first)
  expect is_open(second, 1) and second.is_visible("Grain of A")
  expect second.is_enabled("Take a snapshot")
  first.click("Window 3")
  expect is_open(second, 1)
}

test "a move from a tab that slept through a removal lands on its own window, or on none" {
  set_time_limit(180s)
  number = each(8, 9)
  var album = full_album()
  tab = open_album(album)
  tab.click("Window {number}")
  album.remove(two_moons("No. 8"))
  tab.store(:local, "album", json.encode(album), is_heard: false)
  tab.click("Take a snapshot")

  if number == 9 { album.play_made(two_moons("No. 9"), :snap(Setting {})) }
  expect tab.stored(:local, "album") == json.encode(album)
  expect is_open(tab, if number == 9 { 8 } else { 1 })
}

test "a question that's answered after its window has gone changes no other" {
  set_time_limit(180s)
  first = open_made([two_moons(), two_moons("Other")])
  win_two_moons(first)
  second = open_tab("/")
  (button, answer) = each(("Start over", "Veil it again"), ("Remove this window", "Remove it"))
  second.click(button)
  remove_open_window(first)
  first.click("Take a snapshot")
  second.click(answer)
  expect window_count(first) == 7 and first.is_visible("5 of 6 left")
}

const full = "The gallery is full. Remove a window first."

test "a full gallery refuses a new link or a draft, which stays, but goes to a window that it has" {
  set_time_limit(180s)
  tab = open_album(full_album())
  tab.resize(360, 740)
  tab.click("Make a window")
  cut(tab, "A", 9, 15)
  hide(tab, "One too many")
  expect tab.texts(role(:alert)) == [full]
  tab.click("Cancel")
  tab.visit(address_of(two_moons()))
  expect tab.texts(role(:alert)) == [full] and flakes_shown(tab)[0] == "9 sheets 15°"
  tab.visit(address_of(two_moons("No. 9")))
  expect is_open(tab, 9) and window_count(tab) == 12 and tab.count(role(:alert)) == 0
  expect not tab.overflows_horizontally(css("html"))
}

type NoClipboard {}

NoClipboard is Copier {
  fn write(self, _: Str) -> Copier.write { :refused }
}

test "the link is shown if the browser won't copy it" with Copier = NoClipboard {} {
  set_time_limit(120s)
  tab = open_made([two_moons(), two_moons("Other")])
  tab.resize(360, 740)
  tab.click("Copy the link")
  expect tab.value("The link").ends_with(address_of(two_moons())) and tab.is_focused("The link")
  expect not tab.overflows_horizontally(css("html"))
  tab.click("Window 8")
  expect not tab.is_visible("The link")
}
