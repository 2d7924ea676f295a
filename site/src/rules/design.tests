import ../helpers/fixtures {
  buried_disc, daisy, disc_at, game_of, moons, nine_discs, plain_design, two_moons,
}
import ./advice { advise }
import ./evidence { Evidence }
import ./kit { three_snapshots }
import ./optics { Setting }

test "a made window starts from the usual stack, with the test flake, and refuses a twin" {
  var game = game_of(two_moons())
  expect game.stack == Game(:sailboat, 0).stack[..2] and game.snapshots_left() == 3
  expect game.can_snap(Setting { test_flake: 45 })
  game.set_flake(0, moons[0])
  game.set_flake(1, moons[1].twin())
  game.try_to_unveil()
  expect game.hint().map(pane => pane.flakes) == [[1]]
  game.set_flake(1, moons[1])
  game.try_to_unveil()
  expect game.stars() == 2
  expect json.try_decode<Game>(json.encode(game)) == game
}

test "a title has 1 to 30 characters, however many bytes they take, and no space at its ends" {
  for letter in ["a", "é", "e\u{301}", "👩‍👩‍👧"] {
    expect two_moons(letter).game() is not none and two_moons(letter.repeat(30)).game() is not none
    expect two_moons(letter.repeat(31)).game() is none
  }

  for title in ["", " ", "\u{a0}", " Moons", "Moons\n"] { expect two_moons(title).game() is none }
}

test "there's no game for a design that the studio couldn't hide" {
  design = each(
    plain_design(buried_disc),
    plain_design([disc_at(:small, 0, 0)]),
    plain_design(nine_discs + [disc_at(:small, 75, 0)]),
    plain_design([disc_at(:medium, -25, 0), disc_at(:medium, 70, 0)]),
    Design("Short", 3, nine_discs, moons),
  )

  expect design.game() is none
}

test "three snapshots are enough for nine flakes, whatever they are" (flakes: [Flake; 9]) {
  set_time_limit(120s)
  var game = game_of(Design("Nine", 3, nine_discs, flakes))
  for setting in three_snapshots { game.snap(setting) }
  for i, flake in flakes { game.set_flake(i, flake) }
  expect advise(game, Evidence.of(game), 0) == :unveil
  game.try_to_unveil()
  expect game.stars() == 3
}

// Each overlap that has both looks right in every light, which once took seconds to find out.
test "two flakes with their sheets swapped are blamed, however many overlaps they share" {
  flakes = [2, 7, 3, 4, 5, 6, 1].map(sheets => Flake { sheets, grain: 45 })
  var game = game_of(Design("Daisy", 6, daisy, flakes))
  for i, flake in [flakes[1], flakes[0]] + flakes[2..] { game.set_flake(i, flake) }
  game.try_to_unveil()
  expect game.hint().map(pane => pane.flakes) == [[0], [1]]
}
