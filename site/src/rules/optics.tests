import ./angle { all_angles, turned }
import ./color { black, white }

fn crossed(bottom: Angle, test_flake: Angle? = none) -> Pose {
  Setting { bottom, top: turned(bottom, 90), test_flake }.pose()
}

test "filters with no mica follow Malus's law" {
  expect color_of([], Pose { bottom: 30.0, top: 30.0 }) == white
  expect color_of([], Pose { bottom: 30.0, top: 90.0 }) == Color.of_spectrum(_ => 0.25)
  expect color_of([], crossed(30)) == black
}

test "one flake follows the textbook's formula" (flake: Flake, bottom: Angle, top: Angle) {
  wavelength = each(420.0, 550.0, 680.0)
  (a, b) = (F64(bottom - flake.grain).to_radians(), F64(top - flake.grain).to_radians())
  swing = (pi * 145.0 * F64(flake.sheets) / wavelength).sin().powi(2)
  expected = (a - b).cos().powi(2) - (2.0 * a).sin() * (2.0 * b).sin() * swing
  expect share_passed([flake], Setting { bottom, top }.pose(), wavelength).is_near(expected, 1e-9)
}

// The same physics by another road: each flake turns a point on the Poincaré sphere.
fn share_by_stokes(layers: [Flake], setting: Setting, wavelength: F64) -> F64 {
  var along = 1.0, across = 0.0, circular = 0.0, facing: Int = setting.bottom
  var all = layers.map(flake => flake)
  if setting.test_flake is some(grain) { all.push(Flake { sheets: 1, grain }) }
  for flake in all {
    (along, across) = rotated(along, across, F64(2 * (facing - flake.grain)).to_radians())
    (across, circular) =
      rotated(across, circular, 2.0 * pi * 145.0 * F64(flake.sheets) / wavelength)
    facing = flake.grain
  }

  (passed, _) = rotated(along, across, F64(2 * (facing - setting.top)).to_radians())
  (1.0 + passed) / 2.0
}

fn rotated(x: F64, y: F64, radians: F64) -> (F64, F64) {
  (x * radians.cos() - y * radians.sin(), x * radians.sin() + y * radians.cos())
}

test "a pile of flakes agrees with Stokes's calculus" (layers: List<Flake>, setting: Setting) {
  wavelength = each(420.0, 550.0, 680.0)
  expected = share_by_stokes(layers, setting, wavelength)
  expect share_passed(layers, setting.pose(), wavelength).is_near(expected, 1e-9)
}

test "a flake goes black just when its grain lines up with a crossed filter" {
  flake = Flake { sheets: each(1..=max_sheets), grain: 15 * each(0..12) }
  for bottom in all_angles {
    expect (color_of([flake], crossed(bottom)) == black) == ((flake.grain - bottom) % 90 == 0)
  }
}

test "the test flake adds a sheet along the grain, and takes one away across it" {
  sheets = each(1..max_sheets)
  flake = Flake { sheets, grain: 45 }
  thicker = color_of([Flake { ..flake, sheets: sheets + 1 }], crossed(0))
  thinner = color_of(List.filled(sheets - 1, Flake { ..flake, sheets: 1 }), crossed(0))
  expect color_of([flake], crossed(0, test_flake: 45)) == thicker
  expect color_of([flake], crossed(0, test_flake: 135)) == thinner
}

test "filters alone can't see a quarter turn of a whole pile" (
  layers: List<Flake>,
  bottom: Angle,
  top: Angle,
) {
  pose = Setting { bottom, top }.pose()
  twins = layers.map(flake => Flake { ..flake, grain: turned(flake.grain, 90) })
  expect share_passed(twins, pose, 550.0) == share_passed(layers, pose, 550.0)
  expect color_of(twins, pose) == color_of(layers, pose)
}
