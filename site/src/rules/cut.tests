import ../helpers/fixtures { disc_at }

test "a disc is on the stage just where its circle is" {
  (scale, radius) = each((Scale.small, 25), (Scale.medium, 35), (Scale.large, 45))
  for x in -100..=100 by 5 {
    for y in -100..=100 by 5 {
      expect disc_at(scale, x, y).is_on_stage() == (x * x + y * y <= (100 - radius).pow(2))
    }
  }
}

test "every cut fits in the middle, and has room for a circle of radius 20" {
  (form, scale) = (each(Form.all), each(Scale.all))
  for turn in 0..360 by 15 {
    cut = Cut { form, scale, turn }
    expect cut.is_on_stage() and cut.outline().depth(cut.middle()) > 19.99
  }
}

test "an outline turns counterclockwise about its middle" {
  (turn, tip) = each((0, at(10, -20)), (90, at(-30, 20)), (180, at(10, 60)))
  outline = Cut { form: :triangle, scale: :small, turn, x: 10, y: 20 }.outline()
  expect outline.corners.any(corner => (corner - tip).length() < 1e-9)
}

test "a cut is put on the stage, and stays where it is if it fits there" (cut: Cut) {
  put = cut.put_near(cut.middle())
  expect put.is_on_stage() and (put == cut) == cut.is_on_stage()
}

test "a cut goes to the nearest step, and stops at the edge" {
  expect disc_at(:medium, 0, 0).put_near(at(12, -13)) == disc_at(:medium, 10, -15)
  expect disc_at(:medium, 0, 0).put_near(at(130, 0)) == disc_at(:medium, 65, 0)
}
