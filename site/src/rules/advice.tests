import ./angle { Angle, turned }
import ./game { built, quarter_turned }
import ./optics { Flake, Setting }
import ./picture { Picture }

// A snapshot says least about a flake that it shows black, so some are aimed along a grain.
type Shot = along(flake: u8, test_flake: Angle?) | at(Setting)

fn Shot.setting(self, picture: Picture, hidden: [Flake]) -> Setting {
  setting = match self {
    :along(flake, test_flake) => {
      bottom = hidden[Int(flake) % hidden.size].grain
      Setting { bottom, top: turned(bottom, 90), test_flake }
    }
    :at(given) => given
  }

  if picture.kit.offers(setting) { setting } else { Setting { ..setting, test_flake: none } }
}

test "a visitor who's sent to the veil lifts it" (flakes: [Flake; 9], shots: [Shot; 6]) {
  set_time_limit(120s)
  picture = each(Picture.all)
  hidden = flakes[..picture.flake_count()]
  for wrong in 0..hidden.size {
    var game = built(picture, hidden, quarter_turned(hidden, [wrong]))
    for shot in shots[..picture.snapshot_limit] {
      game.snap(shot.setting(picture, hidden))
      evidence = Evidence.of(game)
      expect (advise(game, evidence, wrong) == :unveil) == evidence.is_conclusive()
      if evidence.is_conclusive() { expect would_lift(game) }
    }
  }
}
