import ../helpers/fixtures { built }
import ./angle { Angle, turned }
import ./dealing { deal }
import ./picture { Picture }

test "a flake's index is its lone pane's" {
  layout = each(Picture.all).layout()
  for index in 0..layout.places.size { expect layout.panes[index].flakes == [index] }
}

test "only a right flake is pinned down, and a right one never differs" (
  first: Setting,
  second: Setting,
  seed: u8,
  turn: Angle,
) {
  picture = each(Picture.sailboat, Picture.fish)
  hidden = deal(picture, seed)
  own = hidden.map(flake => Flake { ..flake, grain: turned(flake.grain, turn) })
  var game = built(picture, hidden, own)
  game.snap(first)
  game.snap(second)
  for index, fit in Evidence.of(game).fits {
    is_right = picture.kit.sees_alike([own[index]], [hidden[index]])
    expect fit != if is_right { Fit.differs } else { Fit.pinned }
  }
}
