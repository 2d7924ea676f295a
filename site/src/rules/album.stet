// All of a visitor's games, one for each picture. This is what the browser saves.
import json { Json }
import ./game { Game, Stars }
import ./optics { Flake, Setting }
import ./picture { Picture }

pub type Move = snap(Setting) | set_flake(index: Int, flake: Flake) | unveil | start_over(seed: Int)

pub type Album { games: List<Game>, best_stars: List<Stars>, pub last_opened: Picture = :sailboat }
  claim @games.size == Picture.all.size and @best_stars.size == Picture.all.size
  claim every i, game in @games { Int(game.picture) == i }

pub Album is Json

pub fn Album.new(seed: Int) -> Album {
  Album {
    games: Picture.all.map(picture => Game(picture, seed + Int(picture))),
    best_stars: List.filled(Picture.all.size, 0),
  }
}

pub fn Album.game(self, picture: Picture) -> Game { @games[Int(picture)] }
pub fn Album.best(self, picture: Picture) -> Stars { @best_stars[Int(picture)] }

pub fn Album.play(edit self, picture: Picture, move: Move) {
  // No move touches another picture's game, or takes away stars that have been won.
  claim every other: Picture { other == picture or @game(other) == (old self).game(other) }
  claim every other: Picture { @best(other) >= (old self).best(other) }

  edit played = @games[Int(picture)]
  match move {
    :snap(setting) => played.snap(setting)
    :set_flake(index, flake) => played.set_flake(index, flake)
    :unveil => played.try_to_unveil()
    :start_over(seed) => played = Game(picture, seed)
  }

  @best_stars[Int(picture)] = max(@best_stars[Int(picture)], played.stars())
}

// The next picture that's still veiled, going round to the start if need be.
pub fn Album.next_after(self, picture: Picture) -> Picture? {
  veiled = Picture.all.filter(other => not @game(other).is_unveiled)
  veiled.min_by(other => (Int(other) - Int(picture) - 1).floor_mod(Picture.all.size))
}
