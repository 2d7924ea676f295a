import ../helpers/fixtures { square }
import ./layout { Layout, Place }
import ./shape { at }

fn areas(outlines: [Shape]) -> List<(List<Int>, F64)> {
  survey(outlines).map(region => (region.flakes, region.area)).sorted_by(found => found.0[..])
}

test "a survey measures each region, and leaves out flakes that only touch" {
  expect areas([]) == []
  expect areas([square(0, 0, 10), square(6, 5, 10)]) == [([0], 80.0), ([0, 1], 20.0), ([1], 80.0)]
  expect areas([square(0, 0, 10), square(0, 10, 10)]) == [([0], 100.0), ([1], 100.0)]
  expect areas([square(2, 2, 3), square(0, 0, 10)]) == [([0, 1], 9.0), ([1], 91.0)]
}

test "a survey cuts where slanted edges cross" {
  rising = Shape.around([at(0, 0), at(8, 0), at(8, 8)])
  falling = Shape.around([at(0, 0), at(8, 0), at(0, 8)])
  expect areas([rising, falling]) == [([0], 16.0), ([0, 1], 16.0), ([1], 16.0)]
}

test "a survey finds a sliver that a grid of points would miss" {
  wedge = Shape.around([Point { x: 9.99, y: 5.5 }, at(20, 0), at(20, 10)])
  expect areas([square(0, 0, 10), wedge]).map(found => found.0) == [[0], [0, 1], [1]]
}

// The corners are on a coarse grid, so that edges often touch or run together.
type Step = Int where -3 <= it <= 3

test "any layout has a pane for each region, and for nothing else" (
  corners: [[(Step, Step); 3]; 5],
) {
  places = List.filled_by(corners.size, flake => {
    // Each flake reaches out to a patch of its own, far from the others.
    (x, y) = [(-200, 0), (0, -200), (200, 0), (120, 200), (-120, 200)][flake]
    points = corners[flake].map(((across, down)) => at(10 * across, 10 * down))
    Place {
      outline: Shape.around(points + square(x - 10, y - 10, 20).corners),
      lone_spot: at(x, y),
    }
  })

  regions = survey(places.map(place => place.outline))
  expect Layout(places).panes.map(pane => pane.flakes).sorted()
    == regions.map(region => region.flakes).sorted()
}
