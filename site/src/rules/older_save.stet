// The form in which older versions saved the whole album, under one key. It mustn't change.
import json { Json }
import ./album { Album }
import ./bookmark { Bookmark }
import ./design { Design }
import ./draft { Draft }
import ./game { Game, Stars }
import ./picture { Picture }
import ./progress { Progress }
import ./shelf { Shelf }

// `games` and `best_stars` are those of our six.
pub type OlderSave {
  games: List<Game>,
  best_stars: List<Stars>,
  made: Shelf = Shelf(),
  draft: Draft = Draft(),
  last_opened: Picture = :sailboat,
  last_made: Design? = none,
  is_in_studio: Bool = false,
}
  claim @games.size == Picture.all.size and @best_stars.size == Picture.all.size
  claim every i, game in @games { game.puzzle is :ours(picture) and Int(picture) == i }

pub OlderSave is Json

pub fn OlderSave.of(album: Album) -> OlderSave {
  OlderSave {
    games: album.ours.map(it => it.game),
    best_stars: album.ours.map(it => it.best),
    made: album.made,
    draft: album.draft,
    last_opened: album.bookmark.last_opened,
    last_made: album.bookmark.last_made,
    is_in_studio: album.bookmark.is_in_studio,
  }
}

pub fn OlderSave.album(self) -> Album {
  claim every i, it in result.ours { identical(it.game, @games[i]) and it.best == @best_stars[i] }
  claim identical(result.made, @made) and result.draft == @draft

  ours = List.filled_by(@games.size, i => Progress { game: @games[i], best: @best_stars[i] })
  bookmark = Bookmark {
    last_opened: @last_opened,
    last_made: @last_made,
    is_in_studio: @is_in_studio,
  }

  Album.of(ours, @made, @draft, bookmark)
}
