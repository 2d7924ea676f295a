import ../helpers/fixtures { built, quarter_turned, stack_of }
import ./angle { all_angles }

// The sun and the mainsail overlap. The jib and the hull lie alone.
const boat = stack_of([(6, 45), (7, 120), (5, 90), (3, 15)])

fn tried(picture: Picture, hidden: [Flake], stack: [Flake]) -> Game {
  var game = built(picture, hidden, stack)
  game.try_to_unveil()
  game
}

test "the snapshots run out, and neither a repeat nor a missing test flake uses one" {
  var game = Game(:tulip, 1)
  game.snap(Setting { test_flake: 45 })
  for bottom in all_angles {
    game.snap(Setting { bottom })
    game.snap(Setting { bottom })
  }

  expect game.snapshots.map(setting => Int(setting.bottom)) == [0, 15, 30, 45]
  expect game.snapshots_left() == 0
}

test "a snapshot shows the hidden stack, and there's nothing to see without one" {
  var game = Game.hiding(:ours(:sailboat), boat)
  expect game.snapshot_at(Setting {}) is none
  game.snap(Setting {})
  expect game.snapshot_at(Setting {}) is some(look) and look.panes[0].css() == "rgb(251 243 29)"
}

test "filters alone accept a quarter turn of a lone flake, or of all that overlap" {
  expect tried(:sailboat, boat, quarter_turned(boat, [2])).is_unveiled
  expect tried(:sailboat, boat, quarter_turned(boat, [0, 1, 3])).is_unveiled
}

test "a quarter turn of just one overlapping flake is blamed on the overlap" {
  game = tried(:sailboat, boat, quarter_turned(boat, [0]))
  expect not game.is_unveiled
  expect game.faults().map(pane => pane.flakes) == [[0, 1]]
}

test "a whole stack's twin is accepted unless there's a test flake" {
  picture = each(Picture.all)
  hidden = deal(picture, each(0..3))
  twin = quarter_turned(hidden, List.filled_by(hidden.size, i => i))
  expect tried(picture, hidden, twin).is_unveiled == (picture is :sailboat | :tulip)
}

test "a wrong flake is blamed, and not its overlaps" {
  var game = built(:sailboat, boat, boat)
  game.set_flake(1, each(Flake { sheets: 8, grain: 120 }, Flake { sheets: 7, grain: 135 }))
  game.try_to_unveil()
  expect game.faults().map(pane => pane.flakes) == [[1]]

  // Mending it says nothing new until the next try.
  game.set_flake(1, boat[1])
  expect game.faults().map(pane => pane.flakes) == [[1]]
}

test "each different miss costs a star, down to the last" {
  (misses, stars) = each((0, 3), (1, 2), (2, 1), (5, 1))
  var game = built(:sailboat, boat, boat)
  for sheets in 1..=misses {
    game.set_flake(0, Flake { sheets, grain: 45 })
    game.try_to_unveil()
    game.try_to_unveil()
  }

  expect game.stars() == 0
  game.set_flake(0, boat[0])
  game.try_to_unveil()
  expect game.stars() == stars
}

test "a second miss is free just if it's the first with turns that the placard says don't count" (
  flakes: [Flake; 9],
  turns: u16,
) {
  picture = each(Picture.sailboat, Picture.tulip, Picture.fish)
  hidden = deal(picture, 0)
  first = flakes[..hidden.size]
  var game = tried(picture, hidden, first)
  before = copy game
  moved = List.filled_by(first.size, i => i).filter(i => (turns >> i) % 2 == 1)
  for i, flake in quarter_turned(first, moved) { game.set_flake(i, flake) }

  // This uses none of the optics.
  is_free = if picture.kit == :with_test_flake {
    moved.is_empty()
  } else {
    picture.regions().all(region => Set.of(region.flakes.map(i => moved.has(i))).size == 1)
  }

  if before.is_unveiled { return }
  expect game.was_just_refused() == is_free
  game.try_to_unveil()
  expect game.misses == if is_free or game.is_unveiled { 1 } else { 2 }
  if is_free {
    expect game.last_miss == before.last_miss and game.hint() == before.hint()
  }
}

test "a save that's been edited so that its last miss is right can still be won" {
  var game = Game { ..built(:sailboat, boat, boat), misses: 1, last_miss: boat }
  game.set_flake(2, each(boat[2], boat[2].twin()))
  expect json.try_decode<Game>(json.encode(game)) == game
  expect not game.was_just_refused()
}

test "no deal is solved before it's begun" {
  picture = each(Picture.all)
  pieces = picture.pieces()
  expect any i, flake in Game(picture, 0).stack { not pieces[i].thicknesses.has(flake.sheets) }
}
