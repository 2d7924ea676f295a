// Small helpers for drawing on a canvas, in the stage's units.
import browser
import math { tau }
import ../rules/shape { Point, Shape }

pub type Pen = CanvasRenderingContext2D

pub fn sharp_size(canvas: HTMLCanvasElement) -> Int {
  (F64(canvas.client_width) * max(2.0, window.device_pixel_ratio)).to_int_clamped(1, 2048)
}

pub fn resize(canvas: HTMLCanvasElement, pixels: Int) {
  canvas.width = pixels
  canvas.height = pixels
}

// Wipes a square canvas, and gives a pen whose origin is in the middle, `reach` from each edge.
pub fn fresh_pen(canvas: HTMLCanvasElement, reach: F64) -> Pen? {
  pen = try canvas.get_context("2d")
  middle = F64(canvas.width) / 2.0
  pen.set_transform(middle / reach, 0.0, 0.0, middle / reach, middle, middle)
  pen.clear_rect(-reach, -reach, 2.0 * reach, 2.0 * reach)
  pen.line_cap = :round
  pen.line_join = :round
  pen.text_align = :center
  pen.text_baseline = :middle
  pen
}

pub fn trace_shape(pen: Pen, shape: Shape) {
  pen.begin_path()
  for corner in shape.corners { pen.line_to(corner.x, corner.y) }
  pen.close_path()
}

pub fn trace_circle(pen: Pen, radius: F64) {
  pen.begin_path()
  pen.arc(0, 0, radius, 0, tau)
}

pub fn trace_line(pen: Pen, from: Point, to: Point) {
  pen.begin_path()
  pen.move_to(from.x, from.y)
  pen.line_to(to.x, to.y)
}

pub fn fill(pen: Pen, color: Str) {
  pen.fill_style = color
  pen.fill()
}

pub fn stroke(pen: Pen, color: Str, width: F64) {
  pen.stroke_style = color
  pen.line_width = width
  pen.stroke()
}

// Undoes any turning, clipping or styling that `draw` does to the pen.
pub fn isolated(pen: Pen, draw: fn()) {
  pen.save()
  draw()
  pen.restore()
}
