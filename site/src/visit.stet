// The visitor's games, which the browser keeps, and which of them is open.
import storage
import ./rules/album { Album, Move }
import ./rules/evidence { Evidence }

var first_album = Album(new_seed())

live saved = storage.slot("album", @first_album)

pub live album = @saved.value
pub var picture = @album.last_opened
pub live game = @album.game(@picture)
pub live evidence = Evidence.of(@game)

fn new_seed() -> Int { Random.below(1_000_000_000) }

pub fn play(move: Move) {
  opened = @picture
  @saved.change(it => it.play(opened, move))
}
