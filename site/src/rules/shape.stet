// Plane geometry for the outlines of flakes. The stage is a disc round the origin, with y down.
import math { tau }

pub const stage_radius = 100.0

pub data Point { x: F64 = 0.0, y: F64 = 0.0 }
pub Point is vector

pub fn at(x: Int, y: Int) -> Point { Point { x: F64(x), y: F64(y) } }

// Degrees run counterclockwise on the screen, as they do on a protractor.
pub fn polar(radius: F64, degrees: F64) -> Point {
  Point { x: radius * degrees.to_radians().cos(), y: -radius * degrees.to_radians().sin() }
}

pub fn Point.degrees(self) -> F64 { (-@y).atan2(@x).to_degrees() }
pub fn Point.length(self) -> F64 { (@x * @x + @y * @y).sqrt() }

fn dot(a: Point, b: Point) -> F64 { a.x * b.x + a.y * b.y }
fn cross(a: Point, b: Point) -> F64 { a.x * b.y - a.y * b.x }

// A convex polygon, whose corners run clockwise on the screen.
pub type Shape { pub readonly corners: List<Point> }

// The smallest convex shape that holds all of the points.
pub fn Shape.around(points: [Point]) -> Shape {
  in_order = points.sorted_by(point => (point.x.ordered_bits(), point.y.ordered_bits()))
  Shape { corners: half_hull(in_order) + half_hull(in_order.reversed()) }
}

// One half of Andrew's monotone chain. It leaves off the last point, where the other half starts.
fn half_hull(points: [Point]) -> List<Point> {
  var chain = List<Point>()
  for point in points {
    while chain is [.., a, b] and cross(b - a, point - b) <= 0.0 { _ = chain.pop() }
    chain.push(point)
  }

  _ = chain.pop()
  chain
}

pub fn disc(center: Point, radius: F64) -> Shape {
  oval(center - Point { x: radius }, center + Point { x: radius }, 2.0 * radius)
}

pub fn oval(from: Point, to: Point, width: F64) -> Shape {
  spindle(from, to, width, radians => radians.sin())
}

// An oval that's pointed at both ends.
pub fn leaf(from: Point, to: Point, width: F64) -> Shape {
  spindle(from, to, width, radians => radians.sin() * radians.sin().abs())
}

// A disc that's drawn out to a tip.
pub fn drop(tip: Point, center: Point, radius: F64) -> Shape {
  Shape.around(disc(center, radius).corners + [tip])
}

const corners_in_a_curve = 40

fn spindle(from: Point, to: Point, width: F64, bulge: fn(F64) -> F64) -> Shape {
  along = (to - from) / 2.0
  across = polar(width / 2.0, along.degrees() + 90.0)
  Shape.around(List.filled_by(corners_in_a_curve, i => {
    radians = tau * F64(i) / F64(corners_in_a_curve)
    from + along + along * radians.cos() + across * bulge(radians)
  }))
}

fn Shape.corner_after(self, index: Int) -> Point { @corners[(index + 1) % @corners.size] }

// How far the point is to the inner side of the line along an edge.
fn inset(point: Point, from: Point, to: Point) -> F64 {
  cross(to - from, point - from) / (to - from).length()
}

// How far inside the point is. Outside it's negative, and the point is at least that far away.
pub fn Shape.depth(self, point: Point) -> F64 {
  var least = F64.infinity()
  for i, corner in @corners { least = min(least, inset(point, corner, @corner_after(i))) }
  least
}

pub fn Shape.covers(self, point: Point) -> Bool { @depth(point) >= 0.0 }

// How far outside the point is. Beyond a corner, that's more than its depth says.
pub fn Shape.distance_to(self, point: Point) -> F64 {
  var least = F64.infinity(), is_outside = false
  for i, corner in @corners {
    (edge, offset) = (@corner_after(i) - corner, point - corner)
    if cross(edge, offset) >= 0.0 { continue }
    is_outside = true
    share = (dot(offset, edge) / dot(edge, edge)).clamp(0.0, 1.0)
    least = min(least, (offset - edge * share).length())
  }

  if is_outside { least } else { 0.0 }
}

pub fn Shape.area(self) -> F64 {
  var doubled = 0.0
  for i, corner in @corners { doubled += cross(corner, @corner_after(i)) }
  doubled / 2.0
}

// The part that both cover, by Sutherland and Hodgman's clipping. It's none if they only touch.
pub fn Shape.overlap(self, other: Shape) -> Shape? {
  var rest = self
  for i, corner in other.corners { rest = rest.cut_along(corner, other.corner_after(i)) }
  if rest.area() > 1e-6 { rest } else { none }
}

fn Shape.cut_along(self, from: Point, to: Point) -> Shape {
  var corners = List<Point>()
  for i, corner in @corners {
    next = @corner_after(i)
    (here, there) = (inset(corner, from, to), inset(next, from, to))
    if here >= 0.0 { corners.push(corner) }
    if here * there < 0.0 {
      corners.push(corner + (next - corner) * (here / (here - there)))
    }
  }

  Shape { corners }
}
