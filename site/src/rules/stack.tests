import ./color { black }
import ./dealing { deal }
import ./optics { max_sheets }
import ./picture { Picture }

test "a deal fills every place, and can be lit all at once" (picture: Picture, seed: Int) {
  stack = deal(picture, seed)
  expect stack.size == picture.flake_count()
  expect stack.all(flake => color_of([flake], brightest_setting(stack).pose()) != black)
  expect stack.all(flake => degrees_from_dark(flake, brightest_setting(stack).bottom) >= 30)
}

test "light passes a pane's flakes from the lowest up, and the order shows" {
  low = Flake { sheets: 3, grain: 15 }
  middle = Flake { sheets: 6, grain: 60 }
  high = Flake { sheets: 7, grain: 135 }
  leaf = Flake { sheets: 5, grain: 45 }
  pose = Setting { bottom: 0, top: 60 }.pose()
  index = Picture.tulip.layout().panes.find_where(pane => pane.flakes == [0, 1, 2])
    else panic("the three petals overlap")

  shown = look_of(:ours(:tulip), [low, middle, high, leaf, leaf], pose).panes[index]
  expect shown == color_of([low, middle, high], pose)
  expect shown != color_of([high, middle, low], pose) and shown != color_of([low, middle], pose)
}

fn contrast(a: Color, b: Color) -> Int {
  (Int(a.red) - b.red).abs() + (Int(a.green) - b.green).abs() + (Int(a.blue) - b.blue).abs()
}

const good_plan = [
  Setting { bottom: 0, top: 90 },
  Setting { bottom: 30, top: 120, test_flake: 75 },
  Setting { bottom: 60, top: 150, test_flake: 135 },
]

test "there are snapshots enough to tell, by eye, any two flakes that the kit can" {
  picture = each(Picture.all)
  plan = good_plan.map(setting => {
    if picture.kit.offers(setting) { setting } else { Setting { ..setting, test_flake: none } }
  })

  expect plan.size <= picture.snapshot_limit

  flakes =
    all_angles.flat_map(grain => List.filled_by(max_sheets, i => Flake { sheets: i + 1, grain }))
  looks = flakes.map(flake => plan.map(setting => color_of([flake], setting.pose())))
  for i, a in flakes {
    for j, b in flakes[..i] {
      is_plain = [0, 1, 2].any(shot => contrast(looks[i][shot], looks[j][shot]) >= 40)
      expect is_plain or picture.kit.sees_alike([a], [b])
    }
  }
}
