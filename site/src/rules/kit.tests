import ./angle { all_angles, turned }
import ./optics { max_sheets }

test "a lone flake has a twin a quarter turn away, until the test flake goes in" {
  flake = Flake { sheets: each(1..=9), grain: each(0, 30, 135) }
  for sheets in 1..=9 {
    for grain in all_angles {
      other = Flake { sheets, grain }
      is_twin = other == Flake { ..flake, grain: turned(flake.grain, 90) }
      expect Kit.filters_only.sees_alike([flake], [other]) == (other == flake or is_twin)
      expect Kit.with_test_flake.sees_alike([flake], [other]) == (other == flake)
    }
  }
}

// The proof that a sure try lifts the veil rests on this, so it has to try every flake.
test "filters alone can't tell any flake from its twin" {
  flake = Flake { sheets: each(1..=max_sheets), grain: each(all_angles) }
  expect Kit.filters_only.sees_alike([flake], [flake.twin()])
}

// The proofs about made windows rest on this, so it has to try every pair.
test "three snapshots with the test flake give every flake colors of its own" {
  flakes =
    all_angles.flat_map(grain => List.filled_by(max_sheets, i => Flake { sheets: i + 1, grain }))
  looks = flakes.map(flake => three_snapshots.map(setting => color_of([flake], setting.pose())))
  expect Set.of(looks).size == 108
}

test "where two flakes overlap, filters see a quarter turn of one but not of both" {
  pile = [Flake { sheets: 3, grain: 15 }, Flake { sheets: 5, grain: 60 }]
  one_turned = [Flake { sheets: 3, grain: 105 }, Flake { sheets: 5, grain: 60 }]
  both_turned = [Flake { sheets: 3, grain: 105 }, Flake { sheets: 5, grain: 150 }]
  expect not Kit.filters_only.sees_alike(pile, one_turned)
  expect Kit.filters_only.sees_alike(pile, both_turned)
  expect not Kit.with_test_flake.sees_alike(pile, both_turned)
}
