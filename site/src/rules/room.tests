import ../helpers/fixtures { buried_disc, disc_at, nine_discs, on_stage }
import ./shape { at, polar }

fn named(cuts: [Cut]) -> List<Int> { crowded(places_of(cuts)) }

test "two discs crowd each other once they leave less than 34 between their edges" {
  (x, expected) = each((25, []), (10, []), (5, [0, 1]), (-20, [0, 1]), (-25, [0, 1]))
  expect named([disc_at(:medium, -25, 0), disc_at(:medium, x, 0)]) == expected
}

test "a flake is named if two others cover it together" { expect named(buried_disc) == [2] }

test "nine small discs can all lie alone, each lettered at its roomiest" {
  expect named(nine_discs) == []
  expect places_of(nine_discs)[0].lone_spot == at(0, 0)
}

test "room is measured to a neighbor's tip, and not to the lines of its edges" {
  // Each tip is 20 from the middle of the disc, though its edges' lines pass only 10 away.
  tips = [(0, 0, 60), (90, 60, 0), (180, 0, -60), (270, -60, 0)].map(((turn, x, y)) => {
    Cut { form: :triangle, scale: :small, turn, x, y }
  })

  expect named([disc_at(:small, 0, 0)] + tips) == []
}

test "the search finds as much room as trying every whole point does, to within its grid" (
  drawn: [Cut; 4],
) {
  set_time_limit(120s)
  cuts = on_stage(drawn)
  outlines = cuts.map(cut => cut.outline())
  var most = 0.0
  for x in -45..=45 {
    for y in -45..=45 {
      most = max(most, room_at(cuts[0].middle() + at(x, y), outlines, 0))
    }
  }

  if most >= 18.8 { expect not named(cuts).has(0) }
  if most < 16.2 { expect named(cuts).has(0) }
}

// This asks only what covers each point, and measures no distance.
test "a flake that isn't named lies alone all round its spot" (drawn: [Cut; 5]) {
  places = places_of(on_stage(drawn))
  for flake, place in places {
    if crowded(places).has(flake) { continue }
    for degrees in 0..360 by 5 {
      point = place.lone_spot + polar(16.99, F64(degrees))
      expect every i, other in places { other.outline.covers(point) == (i == flake) }
    }
  }
}
