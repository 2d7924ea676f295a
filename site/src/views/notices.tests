// Saves that can't be read, in the older form and in today's, and what the visitor is told.
import test_tabs { BrowserTab, css, role, wait }
import ../helpers/controls { address_of, is_open, snap_at, stars_of }
import ../helpers/fixtures { older_text, ready_game, two_moons }
import ../helpers/saves { open_game, open_older_text, restore, stored_in }
import ../rules/album { Album }

with test_tabs

const damaged = `{"games":[],"best_stars":[]}`
const starting_afresh = "Your saved games couldn't be read, so you're starting afresh."

fn is_told(tab: BrowserTab) -> Bool { tab.texts(role(:alert)).has(starting_afresh) }

test "a damaged save starts a new visit, and says so until a move has been saved" {
  tab = open_older_text(damaged)
  expect tab.is_visible("6 of 6 left") and tab.count(css(".flake")) == 4 and is_told(tab)
  tab.reload()
  expect is_told(tab)

  tab.click("Take a snapshot")
  tab.reload()
  expect tab.is_visible("5 of 6 left") and not is_told(tab)
  expect tab.stored(:local, "album.unread") == damaged
}

test "the message about a damaged save stays until it's dismissed" {
  tab = open_older_text(damaged)
  tab.click("Take a snapshot")
  wait(1m)
  expect is_told(tab)
  tab.click("Dismiss")
  expect not is_told(tab)
  snap_at(tab, 30)
  expect tab.is_visible("4 of 6 left") and not is_told(tab)
}

test "the message about a damaged save is in view, and covers nothing" {
  (width, height) = each((360, 740), (1280, 800))
  tab = open_older_text(damaged)
  tab.resize(width, height)
  message = tab.bounding_box(css(".notice"))
  expect 0.0 <= message.y and message.y + message.height <= F64(height)
  expect not tab.bounding_boxes(css("header, main")).any(box => box.overlaps(message))
  expect not tab.overflows_horizontally(css("html"))
}

test "a first visit has no message" { expect not is_told(open_older_text(none)) }

// A tab that's asleep misses another's write, and meets it only when it next saves.
type Meeting = on_opening | while_open | on_a_move | on_changing_window

test "a visitor either keeps their stars or is told, whatever the save and whenever it's met" {
  set_time_limit(120s)
  good = older_text(Album(7)).replace(`"best_stars":[0`, `"best_stars":[2`)
  save: Text = each(
    good,
    "",
    "null",
    good[..good.size / 2],
    good.replace(`"sheets":4`, `"sheets":40`),
    good.replace(`"is_unveiled":false`, `"is_unveiled":true`),
  )

  meeting = each(Meeting.all)
  tab = open_older_text(if meeting == :on_opening { save } else { good })
  if meeting != :on_opening {
    tab.store(:local, "album", save, is_heard: meeting == :while_open)
  }

  if meeting == :on_a_move { tab.click("Take a snapshot") }
  if meeting == :on_changing_window { tab.click("Window 2") }

  has_stars = stars_of(tab, 1) == "2 of 3 stars"
  expect is_told(tab) == not has_stars

  // A tab that has already read the games keeps them.
  expect has_stars == (save == good or meeting != :on_opening)
}

const first_game = "album/game/sailboat"

test "a visitor either keeps a game or is told, however its part is damaged and whenever that's met" {
  set_time_limit(240s)
  is_heard = each(true, false)
  tab = open_game(ready_game())
  tab.click("Lift the veil")
  tab.click("Window 2")
  tab.click("Take a snapshot")
  good = stored_in(tab)
  won = good.get(first_game) else panic("the win was saved")
  for bad_text in [
    "",
    "null",
    "{won[..won.size / 2]}",
    won.replace(`"sheets":3`, `"sheets":40`),
    good.get("album/game/tulip") else panic("the snapshot was saved"),
  ] {
    restore(tab, good)
    tab.reload()
    tab.store(:local, first_game, bad_text, is_heard: is_heard)
    tab.click("Window 3")
    expect stars_of(tab, 1) == "3 of 3 stars" and tab.count(role(:alert)) == 0

    for _ in 0..2 {
      tab.reload()
      expect stars_of(tab, 1) == "0 of 3 stars" and tab.texts(role(:alert)) == [Loss.part.words]
    }

    tab.click("Window 2")
    tab.reload()
    expect tab.is_visible("3 of 4 left") and tab.count(role(:alert)) == 0
    expect tab.stored(:local, "{first_game}.unread") == bad_text
  }
}

test "a tab that has read a game sets its bad text aside only when it saves that game again" {
  set_time_limit(120s)
  tab = open_game(ready_game())
  snap_at(tab, 45)
  tab.store(:local, first_game, "damaged")
  for window in ["Window 2", "Window 1"] { tab.click(window) }
  expect tab.stored(:local, "{first_game}.unread") is none
  snap_at(tab, 60)
  tab.reload()
  expect tab.stored(:local, "{first_game}.unread") == "damaged" and tab.is_visible("2 of 6 left")
}

test "a link doesn't hide the loss of a save" {
  tab = open_older_text("damaged", address: address_of(two_moons()))
  expect is_open(tab, 7) and tab.stored(:local, "album.unread") == "damaged"
  expect tab.texts(role(:alert)) == [starting_afresh]
}

test "a lost save and a refused link each get a message, and dismissing either leaves the other" {
  tab = open_older_text(damaged, address: "/#x")
  messages: List<Text> = [starting_afresh, "That link isn't a window that we can open."]

  expect tab.texts(role(:alert)) == messages
  (button, left) = each((".notice:has(+ .notice) button", 1), (".notice + .notice button", 0))
  tab.click(css(button))
  expect tab.texts(role(:alert)) == [messages[left]]
}
