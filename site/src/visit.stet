// The visitor's games and draft, which the browser keeps, and which of them is open.
import storage
import ./rules/album { Album, Move }
import ./rules/cut { Cut }
import ./rules/draft { Draft }
import ./rules/evidence { Evidence }
import ./rules/kit { Kit }
import ./rules/layout { Layout }
import ./rules/lettering { letter_spots }
import ./rules/optics { Flake }
import ./rules/picture { Picture }
import ./rules/room { places_of }

var first_album = Album(new_seed())

live saved = storage.slot("album", @first_album)

pub live album = @saved.value
pub var picture = @album.last_opened
pub live game = @album.game(@picture)
pub live puzzle = @game.puzzle
pub live evidence = Evidence.of(@game)

pub var is_in_studio = @album.is_in_studio
pub live cuts = @album.draft.cuts

// What's on the stage, which in the studio is the draft.
pub live stack = if @is_in_studio { @album.draft.flakes } else { @game.stack }
pub live kit = if @is_in_studio { Kit.with_test_flake } else { @puzzle.kit() }
pub live layout = if @is_in_studio { Layout.sketch(places_of(@cuts)) } else { @puzzle.layout() }
pub live letters =
  if @is_in_studio { @layout.places.map(place => place.bare_spot) } else { letter_spots(@puzzle) }

// This outlasts the save that replaces the unreadable one, until the visitor dismisses it.
pub var has_lost_games = false

// A tab that already has the games loses nothing to a bad save, and goes on with them.
task notice_lost_games {
  run while @saved.is_unreadable and @saved.found is none

  // A screen reader may skip an alert that's there from the start.
  await next_draw()
  @has_lost_games = true
}

pub fn dismiss_lost_games() { @has_lost_games = false }

fn new_seed() -> Int { Random.below(1_000_000_000) }

pub fn play(move: Move) {
  opened = @picture
  @saved.change(it => it.play(opened, move))
}

pub fn change_draft(change: pure fn(edit Draft)) { @saved.change(it => change(edit it.draft)) }

pub fn set_cut(index: Size, cut: Cut) {
  if @cuts.get(index) != cut { change_draft(draft => draft.set_cut(index, cut)) }
}

pub fn set_flake(index: Size, flake: Flake) {
  if @is_in_studio {
    change_draft(draft => draft.set_flake(index, flake))
  } else {
    play(:set_flake(index, flake))
  }
}

pub fn start_over() { play(:start_over(new_seed())) }

pub fn open(picture: Picture) {
  @picture = picture
  @is_in_studio = false
  @saved.change(it => {
    it.last_opened = picture
    it.is_in_studio = false
  })
}

pub fn open_studio() {
  @is_in_studio = true
  @saved.change(it => it.is_in_studio = true)
}
