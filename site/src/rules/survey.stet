// A slow way to find where flakes overlap, which checks a layout's panes. It shares none of the
// layout's geometry, and has to stay that way, or one slip could fool both.
import ./shape { Point, Shape }

// All of the stage where just these flakes lie, lowest first.
pub data Region { flakes: List<Int>, area: F64 }

// A smaller region is only rounding, where two edges touch. A pixel's area is over 0.01.
const least_area = 1e-6

data Edge { flake: Int, left: Point, right: Point }

// This cuts the stage into upright strips, at every corner and wherever two edges cross. Within a
// strip the edges keep their order, so even the thinnest sliver lies between two of them.
pub fn survey(outlines: [Shape]) -> List<Region> {
  edges = edges_of(outlines)
  cuts = cuts_of(edges)
  var areas = Map<List<Int>, F64>()
  for i in 1..cuts.size {
    (width, middle) = (cuts[i] - cuts[i - 1], (cuts[i] + cuts[i - 1]) / 2.0)
    met = edges.filter(edge => edge.left.x <= middle < edge.right.x)
    var inside = List<Int>(), last_y = 0.0
    for edge in met.sorted_by(edge => edge.y_at(middle).ordered_bits()) {
      y = edge.y_at(middle)
      if not inside.is_empty() {
        areas.get_or_insert(inside.sorted(), 0.0) += width * (y - last_y)
      }

      if inside.find(edge.flake) is some(at) { inside.remove(at) } else { inside.push(edge.flake) }
      last_y = y
    }
  }

  areas.map((flakes, area) => Region { flakes, area }).filter(region => region.area > least_area)
}

// An upright edge is left out, since it lies along a cut.
fn edges_of(outlines: [Shape]) -> List<Edge> {
  var edges = List<Edge>()
  for flake, outline in outlines {
    for i, from in outline.corners {
      to = outline.corners[(i + 1) % outline.corners.size]
      if from.x < to.x { edges.push(Edge { flake, left: from, right: to }) }
      if to.x < from.x { edges.push(Edge { flake, left: to, right: from }) }
    }
  }

  edges
}

fn cuts_of(edges: [Edge]) -> List<F64> {
  var cuts = List<F64>()
  for i, edge in edges {
    cuts.extend([edge.left.x, edge.right.x])
    for other in edges[..i] {
      if crossing(edge, other) is some(x) { cuts.push(x) }
    }
  }

  Set.of(cuts.map(x => x.bits())).map(bits => F64.from_bits(bits)).sorted_by(x => x.ordered_bits())
}

fn crossing(a: Edge, b: Edge) -> F64? {
  (from, to) = (max(a.left.x, b.left.x), min(a.right.x, b.right.x))
  if from >= to { return none }
  (before, after) = (a.y_at(from) - b.y_at(from), a.y_at(to) - b.y_at(to))
  if before * after < 0.0 { from + (to - from) * before / (before - after) } else { none }
}

fn Edge.y_at(self, x: F64) -> F64 {
  @left.y + (@right.y - @left.y) * (x - @left.x) / (@right.x - @left.x)
}
