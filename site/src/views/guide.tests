import test_tabs { BrowserTab, css }
import ../helpers/controls {
  build_flake, choose, copy_answer, snap_at, stars_at_stake, stars_of, turn,
}
import ../helpers/fixtures { answer, built, quarter_turned, stack_of }
import ../helpers/saves { open_game, open_window }
import ../rules/optics { Flake, Setting }
import ../rules/picture { Picture }

with test_tabs

fn says(tab: BrowserTab, words: Str) -> Bool { tab.has_text(css(".guide"), words) }
fn is_lit(tab: BrowserTab) -> Bool { tab.count(css(".lift.primary")) == 1 }

fn marks(tab: BrowserTab) -> List<Text> {
  List.filled_by(tab.count(css(".flake")), i => tab.name_of(css(".flake:nth-child({i + 1}) .fit")))
}

const pinned = "pinned down"
const differs = "differs from a snapshot"
const possible = "matches, but so would another"
const clashes = "matches alone, but not in an overlap"
const in_doubt = "matches, but may be 90° out"

test "the guide leads through the first window" {
  set_time_limit(120s)
  tab = open_window(:sailboat)
  expect says(tab, "take a snapshot")
  snap_at(tab, 0)
  expect says(tab, "A is black in snapshot 1, so its grain lines up with a filter, at 0° or 90°")
  build_flake(tab, "A", 4, 0)
  expect says(tab, "Now choose flake B")
  build_flake(tab, "B", 7, 105)
  build_flake(tab, "C", 9, 135)
  build_flake(tab, "D", 3, 0)
  expect says(tab, "Your A matches, but so would another")
  snap_at(tab, 30)
  build_flake(tab, "A", 2, 0)
  expect says(tab, "Your A doesn't match snapshot 2")
  build_flake(tab, "A", 3, 0)
  expect says(tab, "Flakes A and B match alone, but not where they overlap")
  expect tab.count(css(".lift.primary")) == 0
  tab.click("Turn the grain 90°")
  expect says(tab, "Every flake is pinned down") and tab.count(css(".lift.primary")) == 1
}

test "the guide brings in the test flake" {
  set_time_limit(120s)
  tab = open_window(:fish)
  copy_answer(tab, :fish)
  snap_at(tab, 0)
  expect says(tab, "Filters alone can't pin down A")
  tab.click("Turn the grain 90°")
  tab.click("Test flake in")
  snap_at(tab, 0)
  expect says(tab, "Your E doesn't match snapshot 2. The test flake adds a sheet")
}

test "a flake that was dark under the test flake needs it again" {
  set_time_limit(120s)
  tab = open_window(:fish)
  copy_answer(tab, :fish)
  snap_at(tab, 0)
  tab.click("Test flake in")
  snap_at(tab, 30)
  expect says(tab, "Filters alone can't pin down A")
  snap_at(tab, 0)
  expect says(tab, "Every flake is pinned down")
}

test "a visitor who has wasted their snapshots is told to guess" {
  set_time_limit(120s)
  tab = open_window(:peacock)
  for bottom in [0, 45, 90] { snap_at(tab, bottom) }
  copy_answer(tab, :peacock)
  expect says(tab, "You're out of snapshots, and A isn't pinned down")

  // The body and the head overlap, so filters would see a quarter turn of just one.
  for letter in ["H", "I"] {
    choose(tab, letter)
    tab.click("Turn the grain 90°")
  }

  tab.click("Lift the veil")
  expect says(tab, "another test would tell it from the hidden one")
}

// A is black at 0° and 90°, and B, which overlaps it, is black a notch further on.
const dark_boat = stack_of([(6, 90), (2, 105), (8, 90), (7, 15)])

// The visitor's stack is the hidden one, but with these flakes turned 90°.
fn after_two_snapshots(picture: Picture, hidden: [Flake], turned: [Int]) -> BrowserTab {
  tab = open_game(built(picture, hidden, quarter_turned(hidden, turned)))
  snap_at(tab, 0)
  snap_at(tab, 15)
  tab
}

test "a stack that the veil would refuse isn't sent there" {
  tab = after_two_snapshots(:sailboat, dark_boat, [1])
  expect not says(tab, "Lift the veil!") and not is_lit(tab)
  tab.click("Lift the veil")
  expect tab.is_visible("Try 1 didn't lift the veil. Look again at where A and B overlap.")
  expect says(tab, "Take another snapshot")
}

test "an open overlap gets the same advice and marks, whether or not the stack is right" {
  tab = after_two_snapshots(:sailboat, dark_boat, if each(true, false) { [1] } else { [] })
  expect tab.texts(css(".guide")) == [
    "Flakes A and B match so far, but one may be 90° out where they overlap. Take another snapshot, with crossed filters that light them together, as at 45° and 135°.",
  ]
  expect marks(tab) == [in_doubt, in_doubt, pinned, pinned] and not is_lit(tab)
  expect tab.texts(css(".flake .fit"))[..2] == ["90?", "90?"]
}

fn lifts_with_three_stars(tab: BrowserTab) -> Bool {
  tab.click("Lift the veil")
  tab.is_visible("The Sailboat") and stars_of(tab, 1) == "3 of 3 stars"
}

test "a right stack lifts the veil even while it's in doubt" {
  expect lifts_with_three_stars(after_two_snapshots(:sailboat, dark_boat, []))
}

test "a snapshot that lights both flakes settles their overlap, and either may be turned" {
  set_time_limit(120s)
  (letter, sheets, grain) = each(("B", 2, 105), ("A", 6, 0))
  tab = after_two_snapshots(:sailboat, dark_boat, [1])
  snap_at(tab, 30)
  expect says(tab, "Flakes A and B match alone, but not where they overlap") and not is_lit(tab)
  expect marks(tab) == [clashes, clashes, pinned, pinned]
  build_flake(tab, letter, sheets, grain)
  expect says(tab, "Lift the veil!") and is_lit(tab)
  expect marks(tab) == [pinned, pinned, pinned, pinned]
  expect lifts_with_three_stars(tab)
}

test "with an overlap open and no snapshots left, a try is a guess" {
  set_time_limit(120s)
  hidden = stack_of([(3, 105), (2, 90), (3, 90), (9, 0), (9, 0)])
  tab = after_two_snapshots(:tulip, hidden, [1, 2])
  expect says(tab, "Flakes A, B and C match so far") and says(tab, "Take another snapshot")
  expect marks(tab) == [in_doubt, in_doubt, in_doubt, pinned, pinned] and not is_lit(tab)

  snap_at(tab, 90)
  snap_at(tab, 105)
  expect says(tab, "Flakes A, B and C match so far") and not is_lit(tab)
  expect says(tab, "You're out of snapshots, so a try is a guess.")
  tab.click("Lift the veil")
  expect tab.is_visible("Try 1 didn't lift the veil. Look again at where A and B overlap.")
  expect stars_at_stake(tab) == "2 of 3 stars"
}

test "the guide doesn't ask for a change to a flake that's pinned down" {
  // B lies along the bottom filter in all four snapshots, so only an overlap shows its sheets.
  hidden = stack_of([(3, 45), (2, 0), (3, 45), (9, 45), (9, 45)])
  var game = built(:tulip, hidden, hidden)
  game.set_flake(1, Flake { sheets: 3, grain: 0 })
  for (bottom, top) in [(0, 90), (0, 30), (0, 60), (0, 0)] { game.snap(Setting { bottom, top }) }
  tab = open_game(game)
  expect marks(tab) == [pinned, possible, pinned, pinned, pinned]
  expect tab.texts(css(".guide"))
    == ["Flakes A and B match alone, but not where they overlap. Try other grains or sheets for B."]
}

test "two snapshots are enough if one of them lights the overlap" {
  hidden = answer(:sailboat)
  tab = open_game(built(:sailboat, hidden, hidden))
  snap_at(tab, 0)
  snap_at(tab, 30)
  expect says(tab, "Lift the veil!") and is_lit(tab)
}

test "two snapshots with the test flake can be enough" {
  hidden = answer(:fish)
  tab = open_game(built(:fish, hidden, hidden))
  tab.click("Test flake in")
  snap_at(tab, 0)
  snap_at(tab, 15)
  expect tab.texts(css(".snapshot small")) == ["0° 90° 45°", "15° 105° 60°"]
  expect says(tab, "Lift the veil!") and is_lit(tab)
}

// These four snapshots can't tell a grain of 30° from one of 60°.
fn after_every_45_degrees(hidden: [Flake], own: [Flake]) -> BrowserTab {
  tab = open_game(built(:tulip, hidden, own))
  for bottom in [0, 45, 90, 135] { snap_at(tab, bottom) }
  tab
}

test "the guide doesn't suggest a try until all that the hint named has been changed" {
  set_time_limit(120s)
  petals = stack_of([(3, 45), (2, 45), (7, 135)])
  tab = after_every_45_degrees(
    petals + stack_of([(5, 30), (9, 60)]),
    petals + stack_of([(5, 60), (9, 30)]),
  )

  tab.click("Lift the veil")
  expect tab.is_visible("Try 1 didn't lift the veil. Look again at D and E.")
  build_flake(tab, "D", 5, 30)
  expect says(tab, "another test would tell it from the hidden one")

  // Without the test flake, a quarter turn of a lone flake changes nothing.
  build_flake(tab, "E", 9, 120)
  expect says(tab, "another test would tell it from the hidden one")
  build_flake(tab, "E", 9, 60)
  expect says(tab, "so try lifting the veil")
}

test "two flakes that are 90° out from each other lose their checks, though a loose one joins them" {
  set_time_limit(120s)

  // A and C overlap only where B does too. With C turned, no B at all would match.
  hidden = stack_of([(3, 45), (2, 30), (7, 135), (5, 45), (9, 135)])
  tab = after_every_45_degrees(hidden, quarter_turned(hidden, [2]))
  expect marks(tab) == [clashes, possible, clashes, pinned, pinned]
  expect says(tab, "Flakes B and C match alone") and not says(tab, "for B.")
  build_flake(tab, "C", 7, 135)
  expect marks(tab) == [pinned, possible, pinned, pinned, pinned]
}

test "two flakes are in doubt until a snapshot ties them together, even through a wrong one" {
  set_time_limit(120s)

  // B is black in the first snapshot, and A in the second.
  hidden = stack_of([(7, 15), (6, 90), (3, 0), (9, 165), (9, 15)])
  tab = after_two_snapshots(:tulip, hidden, [])
  build_flake(tab, "B", 1, 0)
  expect marks(tab)[..3] == [in_doubt, differs, in_doubt]
  snap_at(tab, 45)
  expect marks(tab)[..3] == [pinned, differs, pinned]
}

test "the guide doesn't ask for a quarter turn where a grain is 30° out" {
  set_time_limit(120s)
  others = stack_of([(2, 30), (7, 135), (5, 45), (9, 135)])
  tab = after_every_45_degrees(stack_of([(3, 30)]) + others, stack_of([(3, 60)]) + others)
  expect tab.texts(css(".guide")) == [
    "Flakes A and B match alone, but not where they overlap. Try other grains or sheets for A and B.",
  ]
}

test "the guide doesn't blame a test flake that did nothing" {
  tab = open_window(:fish)
  tab.click("Test flake in")
  turn(tab, "Test flake", 90)
  tab.click("Take a snapshot")
  expect says(tab, "Your A doesn't match snapshot 1. Change its sheets")
}

test "a visitor who never used the test flake is still told to try a quarter turn" {
  hidden = answer(:fish)
  var game = built(:fish, hidden, quarter_turned(hidden, [2]))
  for bottom in 0..90 by 15 { game.snap(Setting { bottom, top: bottom + 90 }) }
  expect says(open_game(game), "Try turning one of their grains 90°.")
}

test "a quarter turn of crossed filters repeats a snapshot only without the test flake" {
  set_time_limit(120s)
  is_in = each(false, true)
  tab = open_window(:butterfly)
  welcome = tab.texts(css(".guide"))
  if is_in { tab.click("Test flake in") }
  for bottom in [0, 90] { snap_at(tab, bottom) }
  colors = [2, 3].map(i => tab.attribute(css(".pair:nth-child({i}) > :nth-child(2)"), "style"))
  expect (colors[0] == colors[1]) == not is_in
  expect welcome == [
    "Without the test flake, crossed filters show the same colors after a turn of 90°, so don't spend a snapshot on that.",
  ]
}
