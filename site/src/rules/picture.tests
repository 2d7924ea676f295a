import ./shape { at, polar, stage_radius }

test "every flake is on the stage" {
  for place in each(Picture.all).layout().places {
    expect place.outline.corners.all(corner => corner.length() < stage_radius)
  }
}

test "all round its lone spot, a flake lies alone" {
  layout = each(Picture.all).layout()
  for flake, place in layout.places {
    for degrees in 0..360 by 20 {
      expect layout.flakes_at(place.lone_spot + polar(6.9, F64(degrees))) == [flake]
    }
  }
}

test "the last pane to be painted at a point has just the flakes that lie there" {
  layout = each(Picture.all).layout()
  for x in -99..100 by 4 {
    for y in -99..100 by 4 {
      // The nudge keeps the point off any edge, where rounding could go either way.
      point = at(x, y) + polar(0.3, 20.0)
      pane = layout.panes.last_where(pane => pane.outline.covers(point))
      expect (pane?.flakes else []) == layout.flakes_at(point)
    }
  }
}

// Without the test flake, an overlap may be the only sign that a stack is wrong.
test "an overlap that has to be read is large enough to see" {
  picture = each(Picture.all.filter(picture => picture.kit == :filters_only))
  expect picture.layout().overlaps().all(pane => pane.outline.area() > 300.0)

  // An outline takes in the deeper panes too, so this measures just the part that shows.
  expect picture.regions().all(region => region.flakes.size == 1 or region.area > 300.0)
}
