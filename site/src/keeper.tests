import test_tabs { becomes_true, css, open_blank_tab, role }
import ./helpers/controls {
  address_of, flakes_shown, hide, is_in_studio, is_open, remove_open_window, snap_at, stars_of,
  window_count,
}
import ./helpers/fixtures { album_at, older_text, ready_game, two_moons }
import ./helpers/saves { Stored, open_game, open_older_save, restore, save_unheard, saved_album }
import ./rules/optics { Setting }

with test_tabs

const cannot_save = "Your changes couldn't be saved on this device."

test "while storage is full the page says so and plays on, and the next save makes up for it" {
  set_time_limit(120s)
  tab = open_game(ready_game())
  tab.set_storage_full(true)
  tab.click("Lift the veil")
  tab.click("Make a window")
  hide(tab, "Kept")
  expect tab.is_visible(cannot_save) and is_open(tab, 7) and stars_of(tab, 1) == "3 of 3 stars"
  tab.set_storage_full(false)
  tab.click(each("Window 2", "Try again"))
  expect becomes_true(2s, () => not tab.is_visible(cannot_save))
  tab.reload()
  expect window_count(tab) == 7 and stars_of(tab, 1) == "3 of 3 stars"
}

test "a move that couldn't be saved doesn't later erase another tab's win" {
  set_time_limit(120s)
  tab = open_game(ready_game())
  tab.set_storage_full(true)
  snap_at(tab, 45)
  tab.set_storage_full(false)
  var won = saved_album(tab)
  won.play(:ours(:sailboat), :unveil)
  save_unheard(tab, won)
  tab.click("Window 2")
  tab.reload()
  expect stars_of(tab, 1) == "3 of 3 stars"
}

test "an older version's save opens whole, and is left as it was" {
  set_time_limit(120s)
  var earlier = album_at(ready_game())
  earlier.play(:ours(:sailboat), :unveil)
  for title in ["First", "Second"] { earlier.add(two_moons(title)) }
  earlier.play(:made(two_moons("Second")), :snap(Setting {}))
  earlier.draft.add()
  tab = open_older_save(earlier)
  expect tab.stored_keys(:local) == ["album"]

  tab.click("Window 7")
  remove_open_window(tab)
  tab.visit(address_of(two_moons("First")))
  tab.reload()
  expect is_open(tab, 8) and tab.is_visible("3 of 3 left") and stars_of(tab, 1) == "3 of 3 stars"
  tab.click("Window 7")
  expect tab.is_visible("2 of 3 left")
  tab.click("Make a window")
  expect flakes_shown(tab).size == 3 and tab.stored(:local, "album") == older_text(earlier)
}

test "a tab of an older version erases nothing, and its stars count" {
  set_time_limit(120s)
  var earlier = album_at(ready_game())
  tab = open_older_save(earlier)
  snap_at(tab, 45)
  tab.visit(address_of(two_moons()))
  earlier.play(:ours(:sailboat), :unveil)
  earlier.play(:ours(:tulip), :snap(Setting {}))
  tab.store(:local, older_key, older_text(earlier))
  expect is_open(tab, 7) and stars_of(tab, 1) == "3 of 3 stars"
  for (window, left) in [("Window 1", "3 of 6 left"), ("Window 2", "3 of 4 left")] {
    tab.click(window)
    expect tab.is_visible(left)
  }
}

// Each key and its text, as a browser held them after a snapshot in window 2, hiding and winning
// "a", hiding "b" and taking a snapshot there, and a change to the draft.
const sample: Str = embed "rules/samples/parts.json"

fn sample_parts() -> Stored {
  parts = json.try_decode<Map<Text, json.RawJson>>(sample) else panic("the sample is JSON")
  Map.of(parts.keys(), key => (key, parts[key].json()))
}

test "a save in today's form opens where it was left, with every game and the draft" {
  set_time_limit(120s)
  tab = open_blank_tab()
  restore(tab, sample_parts())
  tab.visit("/")
  expect is_in_studio(tab) and window_count(tab) == 8
  expect flakes_shown(tab) == ["9 sheets 15°", "3 sheets 45°"] and tab.count(role(:alert)) == 0
  tab.click("Window 7")
  expect tab.texts(css(".plaque h2")) == ["a"] and stars_of(tab, 7) == "3 of 3 stars"
  for window in ["Window 2", "Window 8"] {
    tab.click(window)
    expect tab.is_visible("3 of 4 left")
  }
}

test "each part is still written as the sample has it, under the same key" {
  for key, text in sample_parts() {
    part = json.try_decode<Part>(text) else panic("{key} was refused")
    expect prefix + part.key().name() == key and json.encode(part) == text
  }
}
