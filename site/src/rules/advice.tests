import ../helpers/fixtures { built, quarter_turned }
import ./angle { Angle, all_angles, turned }
import ./optics { Flake, Setting, color_of }
import ./picture { Picture }

// A snapshot says least about a flake that it shows black, so some are aimed along a grain.
type Shot = along(flake: u8, test_flake: Angle?) | at(Setting)

fn Shot.setting(self, picture: Picture, hidden: [Flake]) -> Setting {
  setting = match self {
    :along(flake, test_flake) => {
      bottom = hidden[Int(flake) % hidden.size].grain
      Setting { bottom, top: turned(bottom, 90), test_flake }
    }
    :at(given) => given
  }

  if picture.kit.offers(setting) { setting } else { Setting { ..setting, test_flake: none } }
}

test "a visitor who's sent to the veil lifts it" (flakes: [Flake; 9], shots: [Shot; 6]) {
  set_time_limit(120s)
  picture = each(Picture.all)
  hidden = flakes[..picture.flake_count()]
  for wrong in 0..hidden.size {
    var game = built(picture, hidden, quarter_turned(hidden, [wrong]))
    for shot in shots[..picture.snapshot_limit] {
      game.snap(shot.setting(picture, hidden))
      evidence = Evidence.of(game)
      expect (advise(game, evidence, wrong) == :unveil) == evidence.is_conclusive()
      if evidence.is_conclusive() { expect would_lift(game) }
    }
  }
}

fn snapped(picture: Picture, hidden: [Flake], own: [Flake], settings: [Setting]) -> Game {
  var game = built(picture, hidden, own)
  for setting in settings { game.snap(setting) }
  game
}

// Each bit that's set turns one flake by 90°.
fn turned_by_bits(stack: [Flake], bits: Int) -> List<Flake> {
  List.filled_by(stack.size, i => if (bits >> i) % 2 == 1 { stack[i].twin() } else { stack[i] })
}

test "hidden stacks with the same snapshots get the same advice, which is sure if they all agree" (
  flakes: [Flake; 5],
  last_shot: Shot?,
) {
  set_time_limit(120s)
  picture = each(Picture.sailboat, Picture.tulip)
  own = flakes[..picture.flake_count()]
  shots: List<Shot> = [:along(0, none), :along(1, none), last_shot else :along(1, none)]
  settings = shots.map(shot => shot.setting(picture, own))
  game = snapped(picture, own, own, settings)
  evidence = Evidence.of(game)
  advice = advise(game, evidence, 0)

  var is_sure = true
  for bits in 0..2.pow(own.size) {
    rival = snapped(picture, turned_by_bits(own, bits), own, settings)
    if settings.any(setting => rival.snapshot_at(setting) != game.snapshot_at(setting)) { continue }
    expect Evidence.of(rival) == evidence and advise(rival, evidence, 0) == advice
    is_sure = is_sure and would_lift(rival)
  }

  if not evidence.fits.has(:possible) { expect (advice == :unveil) == is_sure }
}

// The prover can't tell which turns an overlap shows, so this asks the veil.
test "a visitor can always win without changing a flake that has a check" (
  flakes: [Flake; 9],
  turns: u16,
  shots: [Shot; 3],
) {
  set_time_limit(120s)
  picture = each(Picture.all)
  hidden = flakes[..picture.flake_count()]
  own = turned_by_bits(hidden, turns)
  var game = built(picture, hidden, own)
  for shot in shots {
    game.snap(shot.setting(picture, hidden))
    fits = Evidence.of(game).fits
    expect any bits in 0..2.pow(own.size) {
      stack = turned_by_bits(hidden, bits)
      (every i, fit in fits { fit != :pinned or stack[i] == own[i] })
        and would_lift(built(picture, hidden, stack))
    }
  }
}

test "the guide speaks of the test flake only where it changed a color" (
  flakes: [Flake; 5],
  setting: Setting,
) {
  game = snapped(:fish, flakes, [], [setting])
  if advise(game, Evidence.of(game), 0) is :follow_test_flake(..) {
    without = Setting { ..setting, test_flake: none }
    expect any sheets in 1..=2 {
      any grain in all_angles {
        pile = [Flake { sheets, grain }]
        color_of(pile, setting.pose()) != color_of(pile, without.pose())
      }
    }
  }
}

// So the snapshot that the guide asks for is always new, and settles the overlap.
test "crossed filters that light two flakes show a quarter turn of one, where they overlap" {
  set_time_limit(120s)
  bottom = each(all_angles)
  pose = Setting { bottom, top: turned(bottom, 90) }.pose()
  grains = all_angles.filter(grain => grain < 90 and grain != bottom % 90)
  lit = grains.flat_map(grain => List.filled_by(9, i => Flake { sheets: i + 1, grain }))
  for lower in lit {
    for upper in lit {
      expect color_of([lower, upper], pose) != color_of([lower, upper.twin()], pose)
    }
  }
}

test "the snapshot that the guide asks for ends the doubt" {
  // A is black in the first snapshot, and the others are all black in the second.
  picture = each(Picture.sailboat, Picture.tulip)
  grain = each(all_angles.filter(angle => angle % 90 != 0))
  var hidden = List.filled(picture.flake_count(), Flake { sheets: each(2, 7), grain })
  hidden[0] = Flake { sheets: 3, grain: 90 }
  settings = [Shot.along(0, none), :along(1, none)].map(shot => shot.setting(picture, hidden))
  var game = snapped(picture, hidden, hidden, settings)
  :light_overlap(_, setting) = advise(game, Evidence.of(game), 0) else panic("A and B are in doubt")
  game.snap(setting)
  expect advise(game, Evidence.of(game), 0) == :unveil
}
