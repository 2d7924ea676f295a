// The made windows in a visitor's gallery, in the order that they came.
import json { Json }
import ./album { Move, after_set_flake, after_snap, after_try }
import ./design { Design }
import ./game { Game, Stars }

pub const most_made = 6

pub data Progress { game: Game, best: Stars = 0 }

pub table Refusal | words: Str {
  bad_title       | "A title needs 1 to 30 characters."
  not_a_window    | "That link isn't a window that we can open."
  full            | "The gallery is full. Remove a window first."
}

// A window is found by its design and not by its number, which another tab may change.
pub type Shelf { windows: Map<Design, Progress> = Map() }
  claim @windows.size <= most_made
  claim every design, progress in @windows { design.is_hidden_in(progress.game) }

pub Shelf is Json

pub fn Shelf.new() -> Shelf { Shelf {} }

// The first six made windows among these. Of two games of one window, the first counts.
pub fn Shelf.of(games: [Progress]) -> Shelf {
  claim every _, kept in result.windows {
    any given in games { identical(given, kept) }
  }

  var shelf = Shelf()
  for progress in games {
    if progress.game.window() is :made(design) and not shelf.has(design) and not shelf.is_full() {
      shelf.windows[design] = progress
    }
  }

  shelf
}

pub fn Shelf.designs(self) -> List<Design> { @windows.keys() }
pub fn Shelf.progress(self, design: Design) -> read Progress? { @windows.get(design) }
pub fn Shelf.has(self, design: Design) -> Bool { @windows.has(design) }
pub fn Shelf.is_full(self) -> Bool { @windows.size >= most_made }

// Every window but this one has the game and the stars that it had.
pub spec fn Shelf.keeps_others(self, was: Shelf, design: Design) -> Bool {
  every other: Design {
    other == design or identical(@progress(other), was.progress(other))
  }
}

pub spec fn Shelf.would_take(self, design: Design) -> Bool {
  @has(design) or (design.game() is not none and @designs().size < 6)
}

pub fn Shelf.add(edit self, design: Design) {
  spec was = old self
  claim succeeds == was.would_take(design)
  claim @keeps_others(was, design)

  // A refusal changes nothing, and nor does a window that's already here.
  claim if fails or was.has(design) { identical(self, was) }

  // A new one comes last, veiled, with nobody's progress.
  claim if succeeds and not was.has(design) {
    @designs() == was.designs() + [design]
      and @progress(design) is some(new)
      and design.is_hidden_in(new.game)
      and new.game.is_fresh()
      and new.best == 0
  }

  if @has(design) { return }
  game = design.game() else fail Refusal.not_a_window
  if @is_full() { fail Refusal.full }
  @windows[design] = Progress { game }
}

pub fn Shelf.remove(edit self, design: Design) {
  claim not @has(design) and @keeps_others(old self, design)

  @windows.retain((other, _) => other != design)
}

// A move from a tab that hasn't heard that its window was removed does nothing.
pub fn Shelf.play(edit self, design: Design, move: Move) {
  claim @designs() == (old self).designs() and @keeps_others(old self, design)

  // Each move does what it says, and the stars of a win are recorded.
  claim if (old self).progress(design) is some(was) {
    @progress(design) is some(now) and now.best == max(was.best, now.game.stars()) and match move {
      :snap(setting) => identical(now.game, after_snap(was.game, setting))
      :set_flake(index, flake) => identical(now.game, after_set_flake(was.game, index, flake))
      :unveil => identical(now.game, after_try(was.game))
      :start_over(_) => if was.game.is_unveiled {
        now.game.is_fresh()
      } else {
        identical(now.game, was.game)
      }
    }
  }

  // Until it has been won, nothing hands back a snapshot or a star.
  claim if (old self).progress(design) is some(was) and not was.game.is_unveiled {
    @progress(design) is some(now)
      and now.game.snapshots_left() <= was.game.snapshots_left()
      and now.game.stars_at_stake() <= was.game.stars_at_stake()
  }

  edit progress = @windows.get(design) else return
  match move {
    :snap(setting) => progress.game.snap(setting)
    :set_flake(index, flake) => progress.game.set_flake(index, flake)
    :unveil => progress.game.try_to_unveil()
    :start_over(_) => if progress.game.is_unveiled { progress.game = progress.game.afresh() }
  }

  progress.best = max(progress.best, progress.game.stars())
}
