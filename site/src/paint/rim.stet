// Paints the rings and the protractor round the stage.
import browser
import ../rules/angle { notch }
import ../rules/optics { Pose }
import ../rules/rings { Ring, ring_width, scope_radius }
import ../rules/shape { polar }
import ./drawing { Pen, fill, isolated, stroke, trace_circle, trace_line }

// style.css gives the sliders the same colors.
table tab_of(ring: Ring) -> (Str, Str) {
  :bottom     => ("BOTTOM", "#e3b766")
  :top        => ("TOP", "#8fcfdd")
  :test_flake => ("TEST", "#f0a3c8")
}

pub fn paint_rim(pen: Pen, pose: Pose) {
  trace_circle(pen, scope_radius - 0.5)
  fill(pen, "#12141c")
  stroke(pen, "#3a3f4f", 0.7)
  paint_protractor(pen)
  paint_filter(pen, :bottom, pose.bottom)
  paint_filter(pen, :top, pose.top)
  if pose.test_flake is some(grain) { paint_tabs(pen, :test_flake, grain) }
}

fn paint_protractor(pen: Pen) {
  radius = Ring.test_flake.radius
  for degrees in 0..360 by notch {
    if degrees % 45 == 0 {
      write_on_rim(pen, "{degrees % 180}°", radius, F64(degrees), "#a3a9ba")
    } else {
      trace_line(pen, polar(radius - 2.0, F64(degrees)), polar(radius + 2.0, F64(degrees)))
      stroke(pen, "#666d80", 0.7)
    }
  }
}

fn paint_filter(pen: Pen, ring: Ring, degrees: F64) {
  (_, color) = tab_of(ring)
  trace_circle(pen, ring.radius)
  stroke(pen, "{color}26", ring_width)
  for ridge in 0..360 by 4 {
    bearing = degrees + F64(ridge)
    trace_line(pen, polar(ring.radius - 2.8, bearing), polar(ring.radius + 2.8, bearing))
    stroke(pen, "{color}38", 0.9)
  }

  paint_tabs(pen, ring, degrees)
}

// A ring has a tab at each end of its direction.
fn paint_tabs(pen: Pen, ring: Ring, degrees: F64) {
  (word, color) = tab_of(ring)
  for bearing in [degrees, degrees + 180.0] {
    pen.begin_path()
    pen.arc(0, 0, ring.radius, (-bearing - 8.0).to_radians(), (-bearing + 8.0).to_radians())
    stroke(pen, color, ring_width)
    write_on_rim(pen, word, ring.radius - 0.3, bearing, "#12141c")
  }
}

// Text in the lower half is flipped, so that it's never upside down.
fn write_on_rim(pen: Pen, text: Str, radius: F64, degrees: F64, color: Str) {
  middle = polar(radius, degrees)
  isolated(pen, () => {
    pen.translate(middle.x, middle.y)
    pen.rotate(((if degrees > 180.0 { 270.0 } else { 90.0 }) - degrees).to_radians())
    pen.font = "700 6.2px system-ui, sans-serif"
    pen.fill_style = color
    pen.fill_text(text, 0, 0.4)
  })
}
