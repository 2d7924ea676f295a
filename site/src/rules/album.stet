// All of a visitor's games, one for each window, with their draft and where they were last.
import unicode
import ./bookmark { Bookmark }
import ./design { Design }
import ./draft { Draft }
import ./game { Game, WindowId }
import ./picture { Picture }
import ./progress { Move, Progress, after_move }
import ./puzzle { SnapshotLimit, is_title }
import ./shelf { Refusal, Shelf }

// A window is unavailable if it's veiled or has been removed.
pub type CopyOutcome = copied | unavailable | would_replace(Draft)

pub type Album {
  pub readonly ours: List<Progress>,
  pub readonly made: Shelf = Shelf(),
  pub draft: Draft = Draft(),
  pub bookmark: Bookmark = Bookmark(),
}
  claim are_our_six(@ours)
  // Best stars change only by rising to those of a game that stands unveiled.
  claim every method {
    every i, now in @ours {
      if now.best != (old @ours)[i].best {
        now.game.is_unveiled and (old @ours)[i].best < now.best == now.game.stars()
      }
    }
  }

// There's one for each picture, in order.
spec fn are_our_six(ours: [Progress]) -> Bool {
  ours.size == Picture.all.size
    and every i, it in ours { it.game.puzzle is :ours(picture) and Int(picture) == i }
}

pub fn Album.new(seed: Int) -> Album {
  claim every picture: Picture {
    result.progress(:ours(picture)) is some(new) and new.best == 0 and new.game.is_fresh()
  }

  Album { ours: Picture.all.map(picture => Progress { game: Game(picture, seed + Int(picture)) }) }
}

// The album that a save holds.
pub fn Album.of(
  take ours: List<Progress>,
  take made: Shelf,
  take draft: Draft,
  take bookmark: Bookmark,
) -> Album {
  proved require are_our_six(ours)
  claim every picture: Picture {
    identical(result.progress(:ours(picture)), some(ours[Int(picture)]))
  }

  claim identical(result.made, made) and result.draft == draft

  Album { ours, made, draft, bookmark }
}

// Every window in the gallery, in order.
pub fn Album.windows(self) -> List<WindowId> {
  Picture.all.map(picture => WindowId.ours(picture))
    + @made.designs().map(design => WindowId.made(design))
}

pub fn Album.number(self, id: WindowId) -> Int? { @windows().find(id).map(index => index + 1) }

pub fn Album.progress(self, id: WindowId) -> Progress? {
  claim if result is some(progress) { progress.game.window() == id }

  match id {
    :ours(picture) => @ours[Int(picture)]
    :made(design) => @made.progress(design)
  }
}

// Every window but this one has the game and the stars that it had.
spec fn Album.keeps_others(self, was: Album, id: WindowId) -> Bool {
  every other: WindowId {
    other == id or identical(@progress(other), was.progress(other))
  }
}

pub fn Album.play(edit self, id: WindowId, move: Move) {
  claim if (old self).progress(id) is some(was) {
    identical(@progress(id), some(after_move(was, move)))
  }

  // No move touches another window's game or stars, or anything else in the album.
  claim @keeps_others(old self, id) and @made.designs() == (old @made).designs()
  claim if id is :ours(_) { identical(@made, old @made) }
  claim identical(self, Album { ..old self, ours: @ours, made: @made })

  match id {
    :ours(picture) => @ours[Int(picture)].play(move)
    :made(design) => @made.play(design, move)
  }
}

// This is what a link does.
pub fn Album.add(edit self, design: Design) {
  claim succeeds == (old @made).would_take(design)
  claim @keeps_others(old self, :made(design)) and @draft == old @draft
  claim if fails or old @made.has(design) { identical(self, old self) }
  claim if succeeds {
    @made.progress(design) is some(added) and design.is_hidden_in(added.game)
  }

  @made.add(design)
}

pub fn Album.hide(edit self, title: Str, snapshot_limit: SnapshotLimit) -> Design {
  spec drafted = Design(unicode.trim(title), snapshot_limit, old @draft.cuts, old @draft.flakes)
  claim succeeds == (is_title(unicode.trim(title)) and (old @made).would_take(drafted))
  claim @keeps_others(old self, :made(drafted))
  claim if fails { identical(self, old self) }
  claim if succeeds {
    result == drafted and @made.has(drafted) and @draft == Draft()
  }

  claim if old @made.has(drafted) { identical(@made, old @made) }

  if not is_title(unicode.trim(title)) { fail Refusal.bad_title }
  design = Design(unicode.trim(title), snapshot_limit, @draft.cuts, @draft.flakes)
  @add(design)
  @draft = Draft()
  design
}

// `given_up` is the draft that the visitor has agreed to lose, if any. Another tab may have changed
// the draft since, and their yes doesn't cover that work.
pub fn Album.copy_to_studio(edit self, design: Design, given_up: Draft?) -> CopyOutcome {
  spec was = old @draft
  spec is_unveiled = old @made.progress(design) is some(progress) and progress.game.is_unveiled
  claim result
    == if not is_unveiled {
      CopyOutcome.unavailable
    } else if was == Draft() or design.is_drafted_in(was) or given_up == was {
      CopyOutcome.copied
    } else {
      CopyOutcome.would_replace(was)
    }

  claim if result == :copied { design.is_drafted_in(@draft) } else { identical(self, old self) }

  // No window's game, stars or link changes, and none comes or goes.
  claim identical(self, Album { ..old self, draft: @draft })

  // No work is lost without a yes, and no answer is given away.
  claim @draft == was or was == Draft() or given_up == was
  claim if (old self).is_veiled(:made(design)) { result == :unavailable and @draft == was }

  progress = @made.progress(design) else return :unavailable
  copied = progress.game.draft() else return :unavailable
  if @draft != Draft() and @draft != copied and given_up != @draft {
    return :would_replace(copy @draft)
  }

  @draft = copied
  :copied
}

pub fn Album.remove(edit self, design: Design) {
  claim @progress(:made(design)) is none
  claim @keeps_others(old self, :made(design)) and @draft == old @draft

  @made.remove(design)
  @bookmark.forget(design)
}

pub fn Album.is_veiled(self, id: WindowId) -> Bool {
  @progress(id) is some(progress) and not progress.game.is_unveiled
}

// The next window that's still veiled, going round to the start if need be.
pub fn Album.next_after(self, id: WindowId) -> WindowId? {
  claim if result is some(next) {
    @is_veiled(next)
  } else {
    every other: WindowId { not @is_veiled(other) }
  }

  windows = @windows()
  later = windows[@number(id) else 0..]
  later.first_where(other => @is_veiled(other)) else windows.first_where(other => @is_veiled(other))
}
