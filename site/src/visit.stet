// The visitor's games, which the browser keeps, and which of them is open.
import storage
import ./rules/album { Album, Move }
import ./rules/evidence { Evidence }
import ./rules/picture { Picture }

var first_album = Album(new_seed())

live saved = storage.slot("album", @first_album)

pub live album = @saved.value
pub var picture = @album.last_opened
pub live game = @album.game(@picture)
pub live evidence = Evidence.of(@game)

// This outlasts the save that replaces the unreadable one, until the visitor dismisses it.
pub var has_lost_games = false

// A tab that already has the games loses nothing to a bad save, and goes on with them.
task notice_lost_games {
  run while @saved.is_unreadable and @saved.found is none

  // A screen reader may skip an alert that's there from the start.
  await next_draw()
  @has_lost_games = true
}

pub fn dismiss_lost_games() { @has_lost_games = false }

fn new_seed() -> Int { Random.below(1_000_000_000) }

pub fn play(move: Move) {
  opened = @picture
  @saved.change(it => it.play(opened, move))
}

pub fn start_over() { play(:start_over(new_seed())) }

pub fn open(picture: Picture) {
  @picture = picture
  @saved.change(it => it.last_opened = picture)
}
