import ./angle { all_angles, turned }

test "a lone flake has a twin a quarter turn away, until the test flake goes in" {
  flake = Flake { sheets: each(1..=9), grain: each(0, 30, 135) }
  for sheets in 1..=9 {
    for grain in all_angles {
      other = Flake { sheets, grain }
      is_twin = other == Flake { ..flake, grain: turned(flake.grain, 90) }
      expect Kit.filters_only.sees_alike([flake], [other]) == (other == flake or is_twin)
      expect Kit.with_test_flake.sees_alike([flake], [other]) == (other == flake)
    }
  }
}

test "where two flakes overlap, filters see a quarter turn of one but not of both" {
  pile = [Flake { sheets: 3, grain: 15 }, Flake { sheets: 5, grain: 60 }]
  one_turned = [Flake { sheets: 3, grain: 105 }, Flake { sheets: 5, grain: 60 }]
  both_turned = [Flake { sheets: 3, grain: 105 }, Flake { sheets: 5, grain: 150 }]
  expect not Kit.filters_only.sees_alike(pile, one_turned)
  expect Kit.filters_only.sees_alike(pile, both_turned)
  expect not Kit.with_test_flake.sees_alike(pile, both_turned)
}
