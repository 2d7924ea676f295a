// Reading a canvas back, pointing at it, and measuring the letters that lie over it.
import test_tabs { BrowserTab, css, role }
import ../rules/layout { Layout }
import ../rules/rings { scope_radius }
import ../rules/shape { Point, at }

pub const hidden_scope = role(:img, "The hidden stack")
pub const own_scope = role(:img, "Your stack")
pub const studio_scope = role(:img, "Your window")

fn pixel_of(tab: BrowserTab, canvas: Str, point: Point, reach: F64) -> Point {
  (point + Point { x: reach, y: reach }) * (tab.bounding_box(canvas).width / (2.0 * reach))
}

// Reads the pixel at a point of the stage, where the canvas has `reach` units to each side.
pub fn color_on(
  tab: BrowserTab,
  canvas: Str,
  point: Point,
  reach: F64 = scope_radius,
) -> (Int, Int, Int) {
  pixel = pixel_of(tab, canvas, point, reach)
  color = tab.color_at(canvas, pixel.x, pixel.y)
  (color.r, color.g, color.b)
}

pub fn point_on(tab: BrowserTab, scope: Str, point: Point) {
  pixel = pixel_of(tab, scope, point, scope_radius)
  tab.point_at(scope, pixel.x, pixel.y)
}

pub fn drag_on(tab: BrowserTab, scope: Str, from: Point, to: Point) {
  point_on(tab, scope, from)
  tab.pointer_down()
  point_on(tab, scope, to)
  tab.pointer_up()
}

pub fn touch(tab: BrowserTab, scope: Str, point: Point, finger: Int = 1) {
  pixel = pixel_of(tab, scope, point, scope_radius)
  tab.finger_down(scope, pixel.x, pixel.y, finger: finger)
}

pub fn slide(tab: BrowserTab, scope: Str, point: Point, finger: Int = 1) {
  pixel = pixel_of(tab, scope, point, scope_radius)
  tab.finger_move(scope, pixel.x, pixel.y, finger: finger)
}

// The first is what a scroll bar leaves of 360 px.
pub const screens = [(345, 740), (360, 740), (414, 896), (740, 360), (1000, 500), (1920, 1080)]

// The disc that a letter hides, in the stage's units.
pub data Badge { center: Point, radius: F64 }

pub fn badges(tab: BrowserTab, stage: Str) -> List<Badge> {
  canvas = tab.bounding_box(css("#{stage} canvas"))
  scale = 2.0 * scope_radius / canvas.width
  tab.bounding_boxes(css("#{stage} .letter")).map(box => {
    x = box.x + box.width / 2.0 - canvas.x - canvas.width / 2.0
    y = box.y + box.height / 2.0 - canvas.y - canvas.height / 2.0

    // A letter has a ring of one pixel round its box.
    Badge { center: Point { x, y } * scale, radius: (box.width / 2.0 + 1.0) * scale }
  })
}

pub fn Badge.hides(self, point: Point) -> Bool { (point - @center).length() <= @radius }

// For each flake, the points of a fine grid where it lies alone.
pub fn lone_points(layout: Layout) -> List<List<Point>> {
  var points = List.filled(layout.places.size, List<Point>())
  for x in -99..100 {
    for y in -99..100 {
      if layout.flakes_at(at(x, y)) is [flake] { points[flake].push(at(x, y)) }
    }
  }

  points
}

pub fn in_view(points: [Point], letters: [Badge]) -> List<Point> {
  points.filter(point => not letters.any(badge => badge.hides(point)))
}
