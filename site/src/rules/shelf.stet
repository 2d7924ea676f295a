// The made windows in a visitor's gallery, in the order that they came.
import json { Json }
import ./design { Design }
import ./progress { Move, Progress, after_move }

pub const most_made = 6

pub table Refusal | words: Str {
  bad_title       | "A title needs 1 to 30 characters."
  not_a_window    | "That link isn't a window that we can open."
  full            | "The gallery is full. Remove a window first."
}

// A window is found by its design and not by its number, which another tab may change.
pub type Shelf { windows: Map<Design, Progress> = Map() }
  claim @windows.size <= most_made
  claim every design, progress in @windows { design.is_hidden_in(progress.game) }

pub Shelf is Json

pub fn Shelf.new() -> Shelf { Shelf {} }

// The first six made windows among these. Of two games of one window, the first counts.
pub fn Shelf.of(games: [Progress]) -> Shelf {
  claim every _, kept in result.windows {
    any given in games { identical(given, kept) }
  }

  var shelf = Shelf()
  for progress in games {
    if progress.game.window() is :made(design) and not shelf.has(design) and not shelf.is_full() {
      shelf.windows[design] = progress
    }
  }

  shelf
}

pub fn Shelf.designs(self) -> List<Design> { @windows.keys() }
pub fn Shelf.progress(self, design: Design) -> read Progress? { @windows.get(design) }
pub fn Shelf.has(self, design: Design) -> Bool { @windows.has(design) }
pub fn Shelf.is_full(self) -> Bool { @windows.size >= most_made }

// Every window but this one has the game and the stars that it had.
pub spec fn Shelf.keeps_others(self, was: Shelf, design: Design) -> Bool {
  every other: Design {
    other == design or identical(@progress(other), was.progress(other))
  }
}

pub spec fn Shelf.would_take(self, design: Design) -> Bool {
  @has(design) or (design.game() is not none and @designs().size < 6)
}

pub fn Shelf.add(edit self, design: Design) {
  spec was = old self
  claim succeeds == was.would_take(design)
  claim @keeps_others(was, design)

  // A refusal changes nothing, and nor does a window that's already here.
  claim if fails or was.has(design) { identical(self, was) }

  // A new one comes last, veiled, with nobody's progress.
  claim if succeeds and not was.has(design) {
    @designs() == was.designs() + [design]
      and @progress(design) is some(new)
      and design.is_hidden_in(new.game)
      and new.game.is_fresh()
      and new.best == 0
  }

  if @has(design) { return }
  game = design.game() else fail Refusal.not_a_window
  if @is_full() { fail Refusal.full }
  @windows[design] = Progress { game }
}

pub fn Shelf.remove(edit self, design: Design) {
  claim not @has(design) and @keeps_others(old self, design)

  @windows.retain((other, _) => other != design)
}

// A move from a tab that hasn't heard that its window was removed does nothing.
pub fn Shelf.play(edit self, design: Design, move: Move) {
  claim @designs() == (old self).designs() and @keeps_others(old self, design)
  claim if (old self).progress(design) is some(was) {
    @progress(design) is some(now) and identical(now, after_move(was, move))
  }

  if edit @windows.get(design) is some(progress) { progress.play(move) }
}
