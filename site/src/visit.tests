// A browser tells a tab of another's writes only after a while, so two tabs that act at once both
// start from the old save. Here each has a browser to itself, and the test carries their writes.
import test_tabs { BrowserTab, css, role, wait }
import ./helpers/controls {
  address_of, build_flake, flakes_shown, gallery_is_full, hide, is_open, remove_open_window,
  snap_at, stars_of, win_two_moons, window_count,
}
import ./helpers/fixtures { album_at, full_album, ready_game, two_moons }
import ./helpers/saves { Stored, open_older_save, restore, stored_in, writes_between }
import ./rules/album { Album }

with test_tabs

data Race { early: BrowserTab, late: BrowserTab, stored: Stored }

fn Race.new(start: Album) -> Race {
  early = open_older_save(start, browser: "early")
  Race { early, late: open_older_save(start, browser: "late"), stored: stored_in(early) }
}

// Each tab hears what the other wrote, until neither has any more to write.
fn Race.settle(edit self) {
  loop {
    writes = [@early, @late].flat_map(tab => writes_between(@stored, stored_in(tab)))
    if writes.is_empty() { return }
    for (key, text) in writes {
      if text is some(written) { @stored[key] = written } else { _ = @stored.swap_remove(key) }
    }

    for tab in [@early, @late] { restore(tab, @stored) }
  }
}

test "a win or a snapshot is kept, and so is a link that opens at the same moment" {
  set_time_limit(180s)
  var race = Race(album_at(ready_game()))
  (player, friend) = each((race.early, race.late), (race.late, race.early))
  wins = each(true, false)
  if wins { player.click("Lift the veil") } else { snap_at(player, 45) }
  friend.visit(address_of(two_moons("a")))
  race.settle()
  expect is_open(player, 1) and is_open(friend, 7)

  player.reload()
  player.click("Window 1")
  expect window_count(player) == 7
  if wins {
    expect player.is_visible("The Sailboat") and stars_of(player, 1) == "3 of 3 stars"
  } else {
    expect player.is_visible("3 of 6 left")
  }
}

test "two links that open at once add two windows, or one if they're the same" {
  set_time_limit(120s)
  (title, count) = each(("b", 8), ("a", 7))
  var race = Race(Album(7))
  race.early.visit(address_of(two_moons("a")))
  race.late.visit(address_of(two_moons(title)))
  race.settle()
  for (tab, own) in [(race.early, "a"), (race.late, title)] {
    expect window_count(tab) == count and tab.count(role(:alert)) == 0
    expect is_at(tab, two_moons(own))
  }
}

fn is_at(tab: BrowserTab, design: Design) -> Bool {
  tab.click("Copy the link")
  tab.copied() is some(link) and link.ends_with(address_of(design))
}

fn eleven_windows() -> Album {
  var eleven = full_album()
  eleven.remove(two_moons("No. 12"))
  eleven
}

test "of two links that open at once with room for one, the other says that the gallery is full" {
  set_time_limit(120s)
  var race = Race(eleven_windows())
  race.early.visit(address_of(two_moons("a")))
  race.late.visit(address_of(two_moons("b")))
  race.settle()
  expect is_open(race.early, 12) and is_at(race.early, two_moons("a"))
  expect race.early.count(role(:alert)) == 0 and race.late.texts(role(:alert)) == [gallery_is_full]
  expect window_count(race.late) == 12 and not is_open(race.late, 12)
  for number in 7..=11 {
    race.late.click("Window {number}")
    expect is_at(race.late, two_moons("No. {number}"))
  }

  // Like any link that meets a full gallery, it's forgotten.
  remove_open_window(race.late)
  expect window_count(race.late) == 11
}

test "a draft that's hidden just too late for the gallery's last place is given back" {
  set_time_limit(120s)
  var race = Race(eleven_windows())
  race.late.click("Make a window")
  build_flake(race.late, "A", 9, 15)
  race.settle()
  race.early.visit(address_of(two_moons("a")))
  wait(50ms)
  hide(race.late, "Too late")
  race.settle()
  expect is_open(race.early, 12) and is_at(race.early, two_moons("a"))
  expect race.late.texts(role(:alert)) == [gallery_is_full] and window_count(race.late) == 12
  race.late.reload()
  expect flakes_shown(race.late) == ["9 sheets 15°", "3 sheets 45°"]
}

// Every way to change the save. Only the last three change the same thing, which is the draft.
type Act =
  | win_ours
  | snap_in_ours
  | start_ours_over
  | win_made
  | remove_made
  | open_new_link
  | open_known_link
  | change_draft
  | hide_draft
  | copy_to_studio

fn Act.carry_out(self, tab: BrowserTab) {
  match self {
    :win_ours => press(tab, ["Window 1", "Lift the veil"])
    :snap_in_ours => press(tab, ["Window 2", "Take a snapshot"])
    :start_ours_over => press(tab, ["Window 3", "Start over", "Deal a new stack"])
    :win_made => {
      tab.click("Window 8")
      win_two_moons(tab)
    }
    :remove_made => press(tab, ["Window 9", "Remove this window", "Remove it"])
    :open_new_link => tab.visit(address_of(two_moons("New")))
    :open_known_link => tab.visit(address_of(two_moons("No. 8")))
    :change_draft => press(tab, ["Make a window", "Add a flake"])
    :hide_draft => {
      tab.click("Make a window")
      hide(tab, "Hidden")
    }
    :copy_to_studio => press(tab, ["Window 7", "Copy to the studio", "Replace it"])
  }
}

fn press(tab: BrowserTab, buttons: [Text]) {
  for button in buttons { tab.click(button) }
}

// Each window's stars and screen, whatever its number, and then the draft.
fn all_work(tab: BrowserTab) -> List<Text> {
  var work = List<Text>()
  for number in 1..=window_count(tab) {
    tab.click("Window {number}")
    if number > 6 { tab.click("Copy the link") }
    name = if number > 6 { tab.copied() else "" } else { "{number}" }
    shown = tab.texts(css(".plaque h2, .camera .row span, .flake small"))
    work.push("{name}: {stars_of(tab, number)}, {shown}")
  }

  tab.click("Make a window")
  work.sorted() + flakes_shown(tab)
}

test "acts on different things come to the same, whether tabs take turns or all act at once" {
  set_time_limit(300s)
  acts = Act.all[..7] + [each(Act.all[7..])]
  var first = album_at(ready_game())
  for number in 7..=8 { first.add(two_moons("No. {number}")) }
  tab = open_older_save(first)
  press(tab, ["Window 3", "Take a snapshot", "Window 7"])
  win_two_moons(tab)
  tab.visit(address_of(two_moons("No. 9")))
  tab.click("Make a window")
  build_flake(tab, "A", 9, 15)
  start = stored_in(tab)

  for act in acts { act.carry_out(tab) }
  in_turn = all_work(tab)

  var writes = List<List<(Text, Text?)>>()
  for act in acts {
    restore(tab, start)
    act.carry_out(tab)
    writes.push(writes_between(start, stored_in(tab)))
  }

  // Of any two acts, each is saved last in one of these orders.
  for order in [writes, writes.reversed()] {
    restore(tab, start)
    for (key, text) in order.flat_map(written => written) { tab.store(:local, key, text) }
    tab.reload()
    expect all_work(tab) == in_turn
  }
}
