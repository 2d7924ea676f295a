import ../helpers/fixtures { square }
import ./shape { at }

const left = Place {
  outline: Shape.around([at(0, 0), at(40, 0), at(40, 40), at(0, 40)]),
  lone_spot: at(10, 10),
}

test "a flake with no lone patch is refused" {
  inner = Place { outline: square(20, 20, 18), lone_spot: at(29, 29) }
  expect Layout([left, inner]) fails Covered { flake: 1 }
  expect Layout([inner, left]) fails Covered { flake: 0 }
}

test "a lone patch has to be wide enough to read" {
  expect Layout([Place { ..left, lone_spot: at(6, 20) }]) fails Covered { flake: 0 }
  near = Place { outline: square(16, 0, 40), lone_spot: at(48, 20) }
  expect Layout([left, near]) fails Covered { flake: 0 }
}

test "an overlap that a third flake hides isn't a pane" {
  right = Place { outline: square(30, 30, 40), lone_spot: at(60, 60) }
  patch = Place { outline: square(25, 0, 45), lone_spot: at(60, 10) }
  expect Layout([left, right]).panes.map(pane => pane.flakes) == [[0], [1], [0, 1]]
  expect Layout([left, right, patch]).overlaps().map(pane => pane.flakes)
    == [[0, 2], [1, 2], [0, 1, 2]]
}

test "pointing at an overlap picks the flake whose lone spot is nearer" {
  layout = Layout([left, Place { outline: square(20, 0, 40), lone_spot: at(50, 10) }])
  expect layout.pick(at(25, 10)) == 0 and layout.pick(at(35, 10)) == 1
  expect layout.pick(at(10, 50)) is none
}
