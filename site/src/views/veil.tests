import test_tabs { BrowserTab, open_tab, role }
import ../helpers/controls { build_flake, stars_at_stake, stars_won }
import ../helpers/fixtures { answer, built, quarter_turned, stack_of }
import ../helpers/saves { open_game, open_window, restore, stored_in }
import ../rules/optics { Flake }
import ../rules/picture { Picture }

fn hint(picture: Picture, hidden: [Flake], own: [Flake]) -> Text? {
  var game = built(picture, hidden, own)
  game.try_to_unveil()
  hint_in_words(game.hint())
}

type Slip = right | quarter_turn | other(Flake)

test "a hint names just the flakes that are wrong alone, if there are any" (
  picture: Picture,
  flakes: [Flake; 9],
  slips: [Slip; 9],
) {
  hidden = flakes[..picture.flake_count()]
  own = List.filled_by(hidden.size, i => match slips[i] {
    :right => hidden[i]
    :quarter_turn => hidden[i].twin()
    :other(flake) => flake
  })

  // This goes by the placard's rule, and uses none of the optics.
  period = if picture.number() < 3 { 90 } else { 180 }
  wrong = List.filled_by(own.size, i => i).filter(i => {
    own[i].sheets != hidden[i].sheets or (own[i].grain - hidden[i].grain) % period != 0
  })

  words = hint(picture, hidden, own)
  if wrong.is_empty() {
    expect (words else "overlap.").ends_with("overlap.")
  } else {
    expect words == "Look again at {letters(wrong)}."
  }
}

test "with several overlaps wrong, a hint names one of them, and doesn't run them together" {
  hidden = stack_of([(3, 30), (6, 60), (7, 135), (5, 45), (9, 120)])
  (turned, pair) = each((0, "A and B"), (1, "A and B"), (2, "B and C"))
  expect hint(:tulip, hidden, quarter_turned(hidden, [turned]))
    == "Look again at where {pair} overlap."
}

test "a stack that's accepted gets no hint" {
  hidden = stack_of([(3, 30), (6, 60), (7, 135), (5, 45), (9, 120)])
  expect hint(:tulip, hidden, quarter_turned(hidden, [0, 1, 2, 4])) is none
}

test "a miss names what's wrong, and costs one star however often it's pressed" with test_tabs {
  set_time_limit(120s)
  tab = open_window(:sailboat)
  build_flake(tab, "B", 7, 105)
  build_flake(tab, "C", 9, 135)
  tab.double_click("Lift the veil")
  expect tab.texts(role(:alert)) == ["Try 1 didn't lift the veil. Look again at A and D."]
  expect stars_at_stake(tab) == "2 of 3 stars"
  build_flake(tab, "D", 3, 0)
  build_flake(tab, "A", 3, 0)
  tab.click("Lift the veil")
  expect tab.texts(role(:alert))
    == ["Try 2 didn't lift the veil. Look again at where A and B overlap."]
  tab.click("Turn the grain 90°")
  tab.click("Lift the veil")
  expect tab.is_visible("0 snapshots, 3 tries") and stars_won(tab) == "1 of 3 stars"
}

test "misses in two tabs add up, and the same stack isn't charged in both" with test_tabs {
  set_time_limit(120s)
  first = open_window(:sailboat)
  second = open_tab("/")
  first.click("Lift the veil")
  expect second.is_disabled("Lift the veil")
  expect stars_at_stake(second) == "2 of 3 stars"
  build_flake(second, "A", 3, 90)
  second.click("Lift the veil")
  for tab in [first, second] {
    expect tab.texts(role(:alert)) == ["Try 2 didn't lift the veil. Look again at B, C and D."]
    expect stars_at_stake(tab) == "1 of 3 stars"
  }
}

const looks_the_same = "Every test shows this stack just like your last try."

// The visitor has tried the hidden stack, but with a sheet too few in C.
fn after_a_miss(picture: Picture) -> BrowserTab {
  hidden = answer(picture)
  var game = built(picture, hidden, hidden)
  game.set_flake(2, Flake { ..hidden[2], sheets: 8 })
  tab = open_game(game)
  tab.click("Lift the veil")
  expect stands_at(tab, tries: 1, stars: 2)
  expect tab.is_disabled("Lift the veil") and not tab.is_visible(looks_the_same)
  tab
}

fn stands_at(tab: BrowserTab, tries: Int, stars: Int) -> Bool {
  tab.texts(role(:alert)) == ["Try {tries} didn't lift the veil. Look again at C."]
    and stars_at_stake(tab) == "{stars} of 3 stars"
}

fn is_held_back(tab: BrowserTab) -> Bool {
  tab.is_disabled("Lift the veil") and tab.is_visible(looks_the_same)
}

test "a quarter turn of a lone flake is the same miss, and costs nothing" with test_tabs {
  set_time_limit(120s)
  tab = after_a_miss(:sailboat)
  build_flake(tab, "C", 8, 45)
  expect is_held_back(tab) and stands_at(tab, tries: 1, stars: 2)
  tab.reload()
  expect is_held_back(tab) and stands_at(tab, tries: 1, stars: 2)

  build_flake(tab, "C", 9, 45)
  expect not tab.is_visible(looks_the_same)
  tab.click("Lift the veil")
  expect stars_won(tab) == "2 of 3 stars"
}

test "a quarter turn of all that overlap is the same miss" with test_tabs {
  set_time_limit(120s)
  tab = after_a_miss(:sailboat)
  build_flake(tab, "A", 3, 0)
  build_flake(tab, "B", 7, 15)
  expect is_held_back(tab) and stands_at(tab, tries: 1, stars: 2)
}

test "a turn that only an overlap shows is a new miss" with test_tabs {
  set_time_limit(120s)
  tab = after_a_miss(:sailboat)
  build_flake(tab, "A", 3, 0)
  expect not tab.is_visible(looks_the_same)
  tab.click("Lift the veil")
  expect stands_at(tab, tries: 2, stars: 1)
}

test "a turn that only the test flake shows is a new miss" with test_tabs {
  set_time_limit(120s)
  tab = after_a_miss(:fish)
  build_flake(tab, "C", 8, 30)
  expect not tab.is_visible(looks_the_same)
  tab.click("Lift the veil")
  expect stands_at(tab, tries: 2, stars: 1)
}

test "a tab that's out of date isn't charged for a miss that looks like the last" with test_tabs {
  set_time_limit(120s)
  first = after_a_miss(:sailboat)
  build_flake(first, "C", 8, 45)
  turned = stored_in(first)

  // The second tab sleeps through the last change, and so still offers a try.
  build_flake(first, "C", 5, 45)
  second = open_tab("/")
  restore(second, turned, is_heard: false)
  second.click("Lift the veil")
  expect is_held_back(second) and stands_at(second, tries: 1, stars: 2)
}

test "only the latest miss is remembered" with test_tabs {
  set_time_limit(120s)
  tab = after_a_miss(:sailboat)
  for sheets in [5, 8] {
    build_flake(tab, "C", sheets, 135)
    tab.click("Lift the veil")
  }

  expect stands_at(tab, tries: 3, stars: 1)
}
