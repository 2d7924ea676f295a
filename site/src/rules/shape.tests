import math { pi }
import ../helpers/fixtures { square }

test "a shape leaves out the points inside it" {
  triangle = Shape.around([at(0, 0), at(2, 2), at(0, 10), at(10, 0), at(5, 0)])
  expect triangle.corners == [at(0, 0), at(10, 0), at(0, 10)]
  expect triangle.area() == 50.0
}

test "depth is the distance to the nearest edge" {
  expect square(0, 0, 10).depth(at(3, 5)) == 3.0
  expect square(0, 0, 10).depth(at(14, 5)) == -4.0
}

test "distance is to the nearest edge or corner, and is none from inside" {
  expect square(0, 0, 10).distance_to(at(14, 5)) == 4.0
  expect square(0, 0, 10).distance_to(at(-3, 14)) == 5.0
  expect square(0, 0, 10).distance_to(at(3, 5)) == 0.0
}

test "curved shapes have the areas that geometry gives" {
  expect disc(at(5, 5), 10.0).area().is_near(100.0 * pi, 2.0)
  expect leaf(at(0, 0), at(30, 40), 12.0).area().is_near(400.0, 2.0)
}

test "two squares overlap in a rectangle" {
  (x, y) = (each(-12, -10, -3, 0, 7, 10), each(-4, 0, 9, 11))
  expected = max(0, 10 - x.abs()) * max(0, 10 - y.abs())
  match square(0, 0, 10).overlap(square(x, y, 10)) {
    some(both) => expect both.area().is_near(F64(expected), 1e-9)
    none => expect expected == 0
  }
}

test "angles run counterclockwise, though y runs down" {
  expect at(0, -5).degrees() == 90.0
  expect (polar(2.0, 90.0) - at(0, -2)).length() < 1e-9
}
