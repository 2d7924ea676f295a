// The stacks, windows and albums that tests share. Nothing here needs a browser.
import json
import ../rules/album { Album }
import ../rules/angle { turned }
import ../rules/cut { Coordinate, Cut, Scale }
import ../rules/dealing { deal }
import ../rules/design { Design }
import ../rules/draft { Draft }
import ../rules/game { Game, WindowId }
import ../rules/older_save { OlderSave }
import ../rules/optics { Flake, Setting }
import ../rules/picture { Picture }
import ../rules/progress { Progress }
import ../rules/shape { Shape, at, polar }

// Each pair is a flake's sheets and its grain.
pub fn stack_of(pairs: [(Int, Int)]) -> List<Flake> {
  pairs.map(((sheets, grain)) => Flake { sheets, grain })
}

pub fn quarter_turned(stack: [Flake], flakes: [Int]) -> List<Flake> {
  var twins: List<Flake> = stack
  for i in flakes { twins[i].grain = turned(stack[i].grain, 90) }
  twins
}

// The stack that one of our six hides, unless a test needs another.
pub fn answer(picture: Picture) -> List<Flake> {
  match picture {
    :sailboat => stack_of([(3, 90), (7, 105), (9, 135), (3, 0)])
    :fish => stack_of([(3, 30), (7, 150), (9, 120), (7, 30), (3, 135)])
    else => deal(picture, 12)
  }
}

// A game in which the visitor has built this stack, and done nothing else.
pub fn built(picture: Picture, hidden: [Flake], stack: [Flake]) -> Game {
  var game = Game.hiding(:ours(picture), hidden)
  for i, flake in stack { game.set_flake(i, flake) }
  game
}

// Window 1 with two snapshots and the right stack, which hasn't been tried.
pub fn ready_game() -> Game {
  var game = built(:sailboat, answer(:sailboat), answer(:sailboat))
  for bottom in [0, 30] { game.snap(Setting { bottom, top: bottom + 90 }) }
  game
}

pub fn square(left: Int, top: Int, side: Int) -> Shape {
  (right, bottom) = (left + side, top + side)
  Shape.around([at(left, top), at(right, bottom), at(right, top), at(left, bottom)])
}

pub fn disc_at(scale: Scale, x: Coordinate, y: Coordinate) -> Cut {
  Cut { form: :disc, scale, x, y }
}

pub fn on_stage(cuts: [Cut]) -> List<Cut> { cuts.map(cut => cut.put_near(cut.middle())) }

pub const nine_discs: List<Cut> = [disc_at(:small, 0, 0)]
  + [(45, 15), (-15, 45), (30, 60), (60, -30)].flat_map(((x, y)) => {
    [disc_at(:small, x, y), disc_at(:small, -x, -y)]
  })

pub const buried_disc: List<Cut> = [
  disc_at(:large, -25, 0), disc_at(:large, 25, 0), disc_at(:small, 0, 0),
]

// Seven leaves that all meet in the middle, so that every set of them overlaps.
pub const daisy: List<Cut> = [0, 45, 105, 150, 210, 255, 315].map(turn => {
  Cut { form: :leaf, scale: :medium, turn }.put_near(polar(45.0, 90.0 + F64(turn)))
})

pub const moons: List<Flake> = [Flake { sheets: 7, grain: 30 }, Flake { sheets: 5, grain: 120 }]

pub fn two_moons(title: Str = "Two moons") -> Design { Design(title, 3, Draft().cuts, moons) }

pub fn plain_design(cuts: [Cut]) -> Design {
  Design("Plain", 3, cuts, List.filled(cuts.size, moons[0]))
}

pub fn game_of(design: Design) -> Game { design.game() else panic("the studio could hide this") }

pub fn progress_of(album: Album, id: WindowId) -> Progress {
  album.progress(id) else panic("it's in the gallery")
}

pub fn full_album() -> Album {
  var album = Album(7)
  for number in 7..=12 { album.add(two_moons("No. {number}")) }
  album
}

pub fn older_text(album: Album) -> Text { json.encode(OlderSave.of(album)) }

pub fn read_older(text: Str) -> Album? { json.try_decode<OlderSave>(text).map(it => it.album()) }

// An album that's open at this game.
pub fn album_at(game: Game) -> Album {
  :ours(picture) = game.puzzle else panic("a made window is opened by its link")
  var known = Album(0)
  known.bookmark.go_to(:window(:ours(picture)))
  dealt = json.encode(progress_of(known, :ours(picture)).game)
  read_older(older_text(known).replace(dealt, json.encode(game)))
    else panic("the game is of that picture")
}
