// The outlines that the studio offers, and where they may lie on the stage.
import ./angle { notch }
import ./shape { Point, Shape, at, disc, drop, leaf, polar, stage_radius }

pub table Form | label: Str {
  disc         | "Disc"
  leaf         | "Leaf"
  drop         | "Drop"
  square       | "Square"
  triangle     | "Triangle"
}

// The radius is a disc's. The other forms are cut to about the same area.
pub table Scale | label: Str | radius: F64 {
  small         | "Small"    | 25.0
  medium        | "Medium"   | 35.0
  large         | "Large"    | 45.0
}

pub const stride = 5

pub type Coordinate = Int where -100 <= it <= 100 and it % stride == 0

// Degrees counterclockwise. An outline may have a tip, so unlike a grain it goes all the way round.
pub type Turn = Int where 0 <= it < 360 and it % notch == 0

// How a flake is cut and placed, which is all that a player can see of it in ordinary light.
pub data Cut { form: Form, scale: Scale, turn: Turn = 0, x: Coordinate = 0, y: Coordinate = 0 }

// Browsers may round a sine differently, and all have to agree on a flake that only just fits.
pub const rounding = 1e-6

pub fn Cut.middle(self) -> Point { at(@x, @y) }

pub fn Cut.outline(self) -> Shape {
  (middle, radius, up) = (@middle(), @scale.radius, 90.0 + F64(@turn))
  match @form {
    :disc => disc(middle, radius)
    :leaf => leaf(middle - polar(1.5 * radius, up), middle + polar(1.5 * radius, up), 1.8 * radius)
    :drop => drop(middle + polar(1.7 * radius, up), middle, 0.85 * radius)
    :square => polygon(middle, 1.25 * radius, 4, up + 45.0)
    :triangle => polygon(middle, 1.6 * radius, 3, up)
  }
}

fn polygon(middle: Point, reach: F64, corners: Int, first: F64) -> Shape {
  Shape.around(List.filled_by(corners, i => middle + polar(reach, first + F64(360 / corners * i))))
}

pub fn Cut.is_on_stage(self) -> Bool { stays_on_stage(@outline(), Point {}) }

fn stays_on_stage(outline: Shape, shift: Point) -> Bool {
  outline.corners.all(corner => (corner + shift).length() <= stage_radius + rounding)
}

// The same cut, as near to the goal as it can lie.
pub fn Cut.put_near(self, goal: Point) -> Cut {
  claim result == Cut { ..self, x: result.x, y: result.y }

  outline = Cut { ..self, x: 0, y: 0 }.outline()
  var best = Cut { ..self, x: 0, y: 0 }
  for x in -100..=100 by stride {
    for y in -100..=100 by stride {
      is_nearer = (at(x, y) - goal).length() < (best.middle() - goal).length()
      if is_nearer and stays_on_stage(outline, at(x, y)) { best = Cut { ..self, x, y } }
    }
  }

  best
}
