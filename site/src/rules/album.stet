// All of a visitor's games, one for each picture. This is what the browser saves.
import json { Json }
import ./game { Game, Stars }
import ./optics { Flake, Setting }
import ./picture { Picture }

pub type Move = snap(Setting) | set_flake(index: Int, flake: Flake) | unveil | start_over(seed: Int)

pub type Album { games: List<Game>, best_stars: List<Stars>, pub last_opened: Picture = :sailboat }
  claim @games.size == Picture.all.size and @best_stars.size == Picture.all.size
  claim every i, game in @games { game.puzzle is :ours(picture) and Int(picture) == i }
  // Best stars change only by rising to those of a game that stands unveiled.
  claim every method {
    every i, best in @best_stars {
      if best != (old @best_stars)[i] {
        @games[i].is_unveiled and (old @best_stars)[i] < best == @games[i].stars()
      }
    }
  }

pub Album is Json

pub fn Album.new(seed: Int) -> Album {
  claim every picture: Picture {
    result.best(picture) == 0 and result.game(picture).is_fresh()
  }

  Album {
    games: Picture.all.map(picture => Game(picture, seed + Int(picture))),
    best_stars: List.filled(Picture.all.size, 0),
  }
}

pub fn Album.game(self, picture: Picture) -> Game {
  claim result.puzzle == :ours(picture)

  @games[Int(picture)]
}

pub fn Album.best(self, picture: Picture) -> Stars { @best_stars[Int(picture)] }

pub fn Album.play(edit self, picture: Picture, move: Move) {
  // No move touches another picture's game, or takes away stars that have been won.
  claim every other: Picture { other == picture or @game(other) == (old self).game(other) }
  claim every other: Picture { @best(other) >= (old self).best(other) }

  // Each move does what it says.
  spec was = (old self).game(picture)
  claim match move {
    :snap(setting) => @game(picture) == after_snap(was, setting)
    :set_flake(index, flake) => @game(picture) == after_set_flake(was, index, flake)
    :unveil => @game(picture) == after_try(was)
    :start_over(seed) => @game(picture) == Game(picture, seed) and @game(picture).is_fresh()
  }

  // The stars of a win are recorded, for this picture alone.
  claim @best(picture) == max((old self).best(picture), @game(picture).stars())
  claim every other: Picture { other == picture or @best(other) == (old self).best(other) }
  claim @last_opened == old @last_opened

  edit played = @games[Int(picture)]
  match move {
    :snap(setting) => played.snap(setting)
    :set_flake(index, flake) => played.set_flake(index, flake)
    :unveil => played.try_to_unveil()
    :start_over(seed) => played = Game(picture, seed)
  }

  @best_stars[Int(picture)] = max(@best_stars[Int(picture)], played.stars())
}

// A claim can't call a method that edits, so these say what Game's methods leave.
fn after_snap(take game: Game, setting: Setting) -> Game {
  game.snap(setting)
  game
}

fn after_set_flake(take game: Game, index: Int, flake: Flake) -> Game {
  game.set_flake(index, flake)
  game
}

fn after_try(take game: Game) -> Game {
  game.try_to_unveil()
  game
}

// The next picture that's still veiled, going round to the start if need be.
pub fn Album.next_after(self, picture: Picture) -> Picture? {
  claim if result is some(next) {
    not @game(next).is_unveiled
  } else {
    every other: Picture { @game(other).is_unveiled }
  }

  veiled = Picture.all.filter(other => not @game(other).is_unveiled)
  veiled.min_by(other => (Int(other) - Int(picture) - 1).floor_mod(Picture.all.size))
}
