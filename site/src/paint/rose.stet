// Paints an unveiled stack as the heart of a rose window, whose petals borrow its colors.
import browser
import ../rules/color { Color }
import ../rules/layout { Place }
import ../rules/optics { Flake }
import ../rules/puzzle { Puzzle }
import ../rules/shape { Shape, at, disc, drop, polar, stage_radius }
import ../rules/stack { Look }
import ./drawing { Pen, fill, isolated, stroke, trace_circle, trace_line, trace_shape }
import ./scenery { Ornament, Scenery, scenery_of }
import ./stage { paint_panes }

pub const rose_radius = 172.0

const lead = "#0b0b10"
const brass = "#a5844a"
const petal_count = 16

pub fn paint_rose(pen: Pen, puzzle: Puzzle, flakes: [Flake], look: Look) {
  trace_circle(pen, rose_radius - 1.0)
  fill(pen, "hsl({scenery_of(puzzle).sky_hue} 45% 13%)")
  stroke(pen, brass, 2.0)
  for petal in 0..petal_count {
    isolated(pen, () => {
      pen.rotate((360.0 * F64(petal) / F64(petal_count)).to_radians())
      paint_petal(pen, List.filled_by(4, i => look.panes[(2 * (petal % 2) + i) % flakes.size]))
    })
  }

  trace_circle(pen, stage_radius + 2.5)
  stroke(pen, brass, 2.0)
  paint_medallion(pen, puzzle, flakes, look)
}

// One lancet pointing up, with the roundel and the jewels that lie clockwise of it.
fn paint_petal(pen: Pen, colors: [Color]) {
  for side in [-1, 1] {
    edge = [(0, 108), (18, 106), (22, 128), (20, 139), (15, 149), (8, 157), (0, 163)]
    paint_glass(pen, Shape.around(edge.map(((x, y)) => at(side * x, -y))), colors[0].css())
  }

  paint_glass(pen, drop(at(0, -108), at(0, -135), 11.0), colors[1].css())
  paint_glass(pen, disc(at(0, -135), 5.0), colors[2].css())
  between = 90.0 - 180.0 / F64(petal_count)
  paint_glass(pen, disc(polar(156.0, between), 9.5), colors[3].css())
  for side in [-5.8, 5.8] {
    paint_glass(pen, disc(polar(162.5, between + side), 3.8), colors[1].css())
  }
}

pub fn paint_medallion(pen: Pen, puzzle: Puzzle, flakes: [Flake], look: Look) {
  scene = scenery_of(puzzle)
  places = puzzle.layout().places
  isolated(pen, () => {
    trace_circle(pen, stage_radius)
    pen.clip()
    paint_sky(pen, scene)
    paint_ornaments(pen, scene.behind)
    paint_panes(pen, puzzle.layout(), look)
    for index, place in places { paint_streaks(pen, place, flakes[index]) }
    for place in places { paint_leading(pen, place.outline) }
    paint_ornaments(pen, scene.in_front)
  })

  trace_circle(pen, stage_radius)
  stroke(pen, lead, 3.0)
}

// The sky is cut into rays and bands, each a slightly different shade, as hand-blown glass is.
fn paint_sky(pen: Pen, scene: Scenery) {
  for ray in 0..20 {
    for band in 0..6 {
      corners = [(0, 0), (0, 1), (1, 0), (1, 1)].map(((out, round)) => {
        scene.focus
          + polar(max(0.0, F64(44 * (band + out) - 22 * (ray % 2))), F64(18 * (ray + round)))
      })

      hue = scene.sky_hue + (ray * 7 + band * 11) % 19 - 9
      trace_shape(pen, Shape.around(corners))
      fill(pen, "hsl({hue} 62% {17 + (ray * 5 + band * 3) % 12}%)")
      stroke(pen, lead, 0.9)
    }
  }
}

fn paint_ornaments(pen: Pen, ornaments: [Ornament]) {
  pen.stroke_style = lead
  pen.line_width = 1.5
  for ornament in ornaments {
    path = Path2D(ornament.path)
    if ornament.color is some(color) {
      pen.fill_style = color
      pen.fill(path)
    }

    pen.stroke(path)
  }
}

// Faint streaks run along the grain that the visitor has found.
fn paint_streaks(pen: Pen, place: Place, flake: Flake) {
  isolated(pen, () => {
    trace_shape(pen, place.outline)
    pen.clip()
    pen.translate(place.lone_spot.x, place.lone_spot.y)
    pen.rotate(-F64(flake.grain).to_radians())
    for y in -60..60 by 8 {
      trace_line(pen, at(-120, y), at(120, y))
      stroke(pen, "rgb(255 255 255 / 0.13)", 0.5 + 0.6 * F64((y * y + y).floor_mod(7)))
    }
  })
}

fn paint_glass(pen: Pen, shape: Shape, color: Str) {
  trace_shape(pen, shape)
  fill(pen, color)
  paint_leading(pen, shape)
}

// The wider strokes are the shadow that the lead casts on the glass.
fn paint_leading(pen: Pen, shape: Shape) {
  trace_shape(pen, shape)
  for width in [6.5, 3.8] { stroke(pen, "rgb(0 0 20 / 0.1)", width) }
  stroke(pen, lead, 1.8)
}
