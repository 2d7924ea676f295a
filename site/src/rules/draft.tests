import ../helpers/fixtures { disc_at, on_stage }
import ./layout { Layout }
import ./room { crowded, places_of }
import ./survey { survey }

test "flakes are added on top up to nine, and the first few land clear of the rest" {
  var draft = Draft()
  for count in 3..=10 {
    draft.add()
    expect draft.cuts.size == min(count, 9) and draft.cuts[..2] == Draft().cuts
    if count <= 8 { expect crowded(places_of(draft.cuts)) == [] }
  }

  expect Set.of(draft.cuts).size == 9
}

test "any flake can be removed, down to two, and those above close up" {
  var draft = Draft()
  draft.add()
  top = copy draft.cuts[2]
  draft.remove(0)
  expect draft.cuts == [disc_at(:medium, 25, 0), top]
  expect draft.flakes.map(flake => Int(flake.sheets)) == [3, 5]
  draft.remove(each(0, 1))
  expect draft.cuts.size == 2
}

test "a flake steps as far as the edge, and no further" {
  var draft = Draft()
  for _ in 0..20 { draft.step(1, 1, 0) }
  draft.step(1, 0, 1)
  expect draft.cuts[1] == disc_at(:medium, 65, 0)
}

test "a saved draft is read back, unless a flake is off the stage or off the grid" {
  saved = json.encode(Draft())
  expect json.try_decode<Draft>(saved) == Draft()
  expect json.try_decode<Draft>(saved.replace(`"x":25`, each(`"x":70`, `"x":26`))) is none
}

// Drawn cuts mostly end up at the edge, so some are pulled in to make deeper piles.
test "any draft has a pane for each overlap that a survey finds" (drawn: [Cut; 6], pull: Bool) {
  set_time_limit(120s)
  cuts = on_stage(drawn.map(cut => if pull { cut.put_near(cut.middle() / 4.0) } else { cut }))
  layout = Layout.sketch(places_of(cuts))
  regions = survey(layout.places.map(place => place.outline))
  expect layout.overlaps().map(pane => pane.flakes).sorted()
    == regions.map(region => region.flakes).filter(flakes => flakes.size > 1).sorted()
}
