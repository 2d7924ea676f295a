// A window's game and its best stars, and what each move does to them.
import ./game { Game, Stars }
import ./optics { Flake, Setting }

pub data Progress { game: Game, best: Stars = 0 }

// Only one of our six has a use for the seed, since a made window always hides the same stack.
pub type Move = snap(Setting) | set_flake(index: Int, flake: Flake) | unveil | start_over(seed: Int)

pub fn Progress.play(edit self, move: Move) {
  spec was = old @game
  claim @game.window() == was.window()

  // Each move does what it says.
  claim match move {
    :snap(setting) => identical(@game, after_snap(was, setting))
    :set_flake(index, flake) => identical(@game, after_set_flake(was, index, flake))
    :unveil => identical(@game, after_try(was))
    :start_over(seed) => match was.puzzle {
      :ours(picture) => @game == Game(picture, seed) and @game.is_fresh()
      :made(_) => if was.is_unveiled { @game.is_fresh() } else { identical(@game, was) }
    }
  }

  // The stars of a win are recorded, and none that have been won are taken away.
  claim @best == max(old @best, @game.stars())

  // Until a made window has been won, nothing hands back a snapshot or a star.
  claim if was.puzzle is :made(_) and not was.is_unveiled {
    @game.snapshots_left() <= was.snapshots_left()
      and @game.stars_at_stake() <= was.stars_at_stake()
  }

  match move {
    :snap(setting) => @game.snap(setting)
    :set_flake(index, flake) => @game.set_flake(index, flake)
    :unveil => @game.try_to_unveil()
    :start_over(seed) => if @game.can_start_over() { @game = @game.afresh(seed) }
  }

  @best = max(@best, @game.stars())
}

// A claim can't call a method that edits, so these say what such methods leave.
fn after_snap(take game: Game, setting: Setting) -> Game {
  game.snap(setting)
  game
}

fn after_set_flake(take game: Game, index: Int, flake: Flake) -> Game {
  game.set_flake(index, flake)
  game
}

fn after_try(take game: Game) -> Game {
  game.try_to_unveil()
  game
}

pub fn after_move(take progress: Progress, move: Move) -> Progress {
  progress.play(move)
  progress
}
