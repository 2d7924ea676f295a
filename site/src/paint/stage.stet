// Paints the flakes on the stage.
import browser
import ../rules/angle { Angle }
import ../rules/layout { Layout }
import ../rules/shape { Shape, at, stage_radius }
import ../rules/stack { Look }
import ./drawing { Pen, fill, isolated, stroke, trace_circle, trace_line, trace_shape }

pub fn paint_lit(pen: Pen, layout: Layout, look: Look) {
  trace_circle(pen, stage_radius)
  fill(pen, look.background.css())
  paint_panes(pen, layout, look)

  // A gray edge shows against both a black stage and a white one.
  paint_edges(pen, layout, "rgb(140 145 160 / 0.75)")
}

pub fn paint_panes(pen: Pen, layout: Layout, look: Look) {
  for i, pane in layout.panes {
    trace_shape(pen, pane.outline)
    fill(pen, look.panes[i].css())
  }
}

// Mica in ordinary light, which gives away nothing but its outlines.
pub fn paint_clear(pen: Pen, layout: Layout) {
  glass = pen.create_radial_gradient(-25, -35, 10, 0, 0, stage_radius)
  glass.add_color_stop(0, "#333a49")
  glass.add_color_stop(1, "#171a23")
  trace_circle(pen, stage_radius)
  pen.fill_style = glass
  pen.fill()

  // The sheen is soft, since stripes would be mistaken for a grain.
  for place in layout.places {
    spot = place.lone_spot
    sheen = pen.create_linear_gradient(spot.x - 36.0, spot.y - 36.0, spot.x + 36.0, spot.y + 36.0)
    for (offset, opacity) in [(0.0, 0.08), (0.35, 0.26), (0.7, 0.08), (1.0, 0.15)] {
      sheen.add_color_stop(offset, "rgb(255 248 232 / {opacity})")
    }

    trace_shape(pen, place.outline)
    pen.fill_style = sheen
    pen.fill()
  }

  paint_edges(pen, layout, "rgb(255 248 232 / 0.55)")
}

fn paint_edges(pen: Pen, layout: Layout, color: Str) {
  for place in layout.places {
    trace_shape(pen, place.outline)
    stroke(pen, color, 0.6)
  }
}

// Outlines the chosen flake, and rules it along its grain if that's known.
pub fn paint_choice(pen: Pen, outline: Shape, grain: Angle?) {
  if grain is some(degrees) {
    isolated(pen, () => {
      trace_shape(pen, outline)
      pen.clip()
      pen.rotate(-F64(degrees).to_radians())
      for y in -100..100 by 5 {
        trace_line(pen, at(-100, y), at(100, y))
        stroke(pen, "rgb(150 150 150 / 0.75)", 0.45)
      }
    })
  }

  trace_shape(pen, outline)
  stroke(pen, "black", 2.4)
  stroke(pen, "white", 1.2)
}
