import test_tabs { BrowserTab, css, role, wait }
import ../helpers/controls { build_flake, snap_at }
import ../helpers/saves { open_window }

with test_tabs

fn jib_fit(tab: BrowserTab) -> Text { tab.name_of(css(".flake:nth-child(3) .fit")) }

test "a flake is compared with each snapshot, until only one answer fits" {
  tab = open_window(:sailboat)
  expect jib_fit(tab) == "not yet compared"
  snap_at(tab, 0)
  snap_at(tab, 45)
  build_flake(tab, "C", 7, 45)
  expect tab.texts(css("button.pair")) == ["1 ≠", "2 ="]
  expect tab.is_visible("In snapshot 1, hidden is green and yours is pink: not the same")
  expect tab.attribute(css("button.pair:nth-child(2) .swatch:nth-child(2)"), "data-tip") == "green"
  expect tab.attribute(css("button.pair:nth-child(2) .swatch:nth-child(3)"), "data-tip") == "pink"
  expect jib_fit(tab) == "differs from a snapshot"
  build_flake(tab, "C", 9, 45)
  expect tab.texts(css("button.pair")) == ["1 =", "2 ="] and jib_fit(tab) == "pinned down"
}

test "a black flake says nothing about its thickness" {
  tab = open_window(:sailboat)
  snap_at(tab, 45)
  build_flake(tab, "C", 9, 135)
  expect jib_fit(tab) == "matches, but so would another"
  tab.hover(css(".flake:nth-child(3) .fit"))
  wait(1s)
  expect tab.texts(role(:tooltip)) == ["matches, but so would another"]
}

test "the keyboard brings up the names of the colors, as the pointer does" {
  tab = open_window(:sailboat)
  snap_at(tab, 0)
  tab.focus("Turn the grain 90°")
  tab.press("tab")
  wait(1s)
  expect tab.texts(role(:tooltip)) == ["Hidden is black, and yours is indigo"]

  tab.focus("8 sheets")
  tab.press("tab")
  wait(1s)
  expect tab.texts(role(:tooltip)) == ["green, green, dark green"]
}

// A flake's mark is let off, since "How it works" has the same words in its legend.
test "whatever has a tooltip is, or is in, a button that shows one to the keyboard" {
  tab = open_window(:fish)
  snap_at(tab, 0)
  expect tab.count(css("[data-tip]:not(.fit)")) > 0
  expect tab.count(css("[data-tip]:not(.fit, button, button[data-tip] *)")) == 0
}

test "the two marks of doubt differ in more than color" {
  tab = open_window(:sailboat)
  tab.click("How it works")
  expect tab.texts(css(`.legend [data-fit="possible"]`))
    != tab.texts(css(`.legend [data-fit="in_doubt"]`))
}

// What's left of a mark without its color: its text, or else the first stroke of its icon.
fn sign_of(tab: BrowserTab, mark: Str) -> Text {
  if tab.count(css("{mark} svg")) == 0 { return tab.texts(css(mark)).join("") }
  tab.attribute(css("{mark} svg > :first-child"), "d") else panic("an icon starts with a path")
}

test "every mark has a sign of its own" {
  tab = open_window(:sailboat)
  tab.click("How it works")
  signs =
    Fit.all.filter(fit => fit != :unseen).map(fit => sign_of(tab, ".legend [data-fit={fit.name}]"))

  expect not signs.has("") and Set.of(signs).size == signs.size
}
