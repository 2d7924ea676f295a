import ./color { black }
import ./optics { max_sheets }

test "a deal fills every place, and can be lit all at once" (picture: Picture, seed: Int) {
  stack = deal(picture, seed)
  expect stack.size == picture.flake_count()
  expect stack.all(flake => color_of([flake], brightest_setting(stack).pose()) != black)
  expect stack.all(flake => degrees_from_dark(flake, brightest_setting(stack).bottom) >= 30)
}

test "deals differ from seed to seed" {
  expect Set.of(List.filled_by(20, seed => deal(:sailboat, seed))).size == 20
}

fn contrast(a: Color, b: Color) -> Int {
  (Int(a.red) - b.red).abs() + (Int(a.green) - b.green).abs() + (Int(a.blue) - b.blue).abs()
}

const good_plan = [
  Setting { bottom: 0, top: 90 },
  Setting { bottom: 30, top: 120, test_flake: 75 },
  Setting { bottom: 60, top: 150, test_flake: 135 },
]

test "there are snapshots enough to tell, by eye, any two flakes that the kit can" {
  picture = each(Picture.all)
  plan = good_plan.map(setting => {
    if picture.kit.offers(setting) { setting } else { Setting { ..setting, test_flake: none } }
  })

  expect plan.size <= picture.snapshot_limit

  flakes =
    all_angles.flat_map(grain => List.filled_by(max_sheets, i => Flake { sheets: i + 1, grain }))
  looks = flakes.map(flake => plan.map(setting => color_of([flake], setting.pose())))
  for i, a in flakes {
    for j, b in flakes[..i] {
      is_plain = [0, 1, 2].any(shot => contrast(looks[i][shot], looks[j][shot]) >= 40)
      expect is_plain or picture.kit.sees_alike([a], [b])
    }
  }
}
