import test_tabs { BrowserTab, css, open_blank_tab, open_tab, role }
import ../helpers { cut, flakes_shown, hide, open_album, open_window, snap_at, stars_of }
import ../rules/design { two_moons }
import ../rules/link { unhideable_codes }
import ../rules/shelf { full_album }
import ./hiding { open_made, win_two_moons }

with test_tabs

fn address_of(design: Design) -> Text { "/#{code_of(design)}" }
fn window_count(tab: BrowserTab) -> Int { tab.count(css(".gallery button")) }

fn is_open(tab: BrowserTab, window: Int) -> Bool {
  tab.attribute("Window {window}", "aria-pressed") == "true"
}

test "a link that's copied after a win carries no progress, and opening it again hands none back" {
  set_time_limit(180s)
  maker = open_made([two_moons()])
  win_two_moons(maker)
  maker.click("Copy the link")
  link = maker.copied() else panic("nothing was copied")
  expect maker.is_visible("Copied.")
    and link.starts_with("http")
    and link.ends_with(address_of(two_moons()))

  friend = open_tab(address_of(two_moons()), browser: "friend")
  expect is_open(friend, 7) and friend.is_visible("3 of 3 left") and friend.address() == "/"
  expect stars_of(friend, 7) == "0 of 3 stars" and not friend.screen().contains("Two moons")
  friend.click("Take a snapshot")
  friend.click("Lift the veil")
  friend.click("Window 1")
  friend.visit(address_of(two_moons()))
  for tab in [friend, open_tab(address_of(two_moons()), browser: "friend")] {
    expect window_count(tab) == 7 and is_open(tab, 7) and tab.is_visible("2 of 3 left")
    expect tab.name_of(css(".veil .stars")) == "2 of 3 stars"
  }
}

test "a link that's cut short, or that the studio couldn't hide, gets a message and changes nothing" {
  set_time_limit(180s)
  tab = open_window(:sailboat)
  snap_at(tab, 30)
  tab.click("Make a window")
  cut(tab, "A", 9, 15)
  before = tab.stored(:local, "album")
  code = code_of(two_moons())
  for bad in [code[..code.size - 5], code[..1], "%FF"].map(stump => "{stump}")
      + unhideable_codes() {
    tab.visit("/#{bad}")
    expect tab.texts(role(:alert)) == ["That link isn't a window that we can open."]
    expect tab.stored(:local, "album") == before and flakes_shown(tab)[0] == "9 sheets 15°"
    tab.click("Dismiss")
    expect tab.count(role(:alert)) == 0
  }
}

test "a link doesn't hide the loss of a save" {
  tab = open_blank_tab()
  tab.store(:local, "album", "damaged")
  tab.visit(address_of(two_moons()))
  expect is_open(tab, 7) and tab.stored(:local, "album.unread") == "damaged"
  expect tab.texts(role(:alert))
    == ["Your saved games couldn't be read, so you're starting afresh."]
}

const full = "The gallery is full. Remove a window first."

test "a full gallery refuses a new link or a draft, which stays, but goes to a window that it has" {
  set_time_limit(180s)
  tab = open_album(full_album())
  tab.resize(360, 740)
  tab.click("Make a window")
  cut(tab, "A", 9, 15)
  hide(tab, "One too many")
  expect tab.texts(role(:alert)) == [full]
  tab.click("Cancel")
  tab.visit(address_of(two_moons()))
  expect tab.texts(role(:alert)) == [full] and flakes_shown(tab)[0] == "9 sheets 15°"
  tab.visit(address_of(two_moons("No. 9")))
  expect is_open(tab, 9) and window_count(tab) == 12 and tab.count(role(:alert)) == 0
  expect not tab.overflows_horizontally(css("html"))
}

type NoClipboard {}

NoClipboard is Copier {
  fn write(self, _: Str) -> Copier.write { :refused }
}

test "the link is shown if the browser won't copy it" with Copier = NoClipboard {} {
  set_time_limit(120s)
  tab = open_made([two_moons(), two_moons("Other")])
  tab.resize(360, 740)
  tab.click("Copy the link")
  expect tab.value("The link").ends_with(address_of(two_moons())) and tab.is_focused("The link")
  expect not tab.overflows_horizontally(css("html"))
  tab.click("Window 8")
  expect not tab.is_visible("The link")
}
