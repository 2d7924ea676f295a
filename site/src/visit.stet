// The visitor's games and draft, which the browser keeps, and where this tab is.
import ./keeper { new_seed }
import ./rules/album { CopyOutcome }
import ./rules/bookmark { Whereabouts }
import ./rules/cut { Cut }
import ./rules/design { Design }
import ./rules/draft { Draft }
import ./rules/evidence { Evidence }
import ./rules/game { WindowId }
import ./rules/optics { Flake }
import ./rules/progress { Move }
import ./rules/staging { Stage }

pub live album = keeper.album

// A tab starts from the saved bookmark, and then goes its own way.
var own_bookmark = @album.bookmark

// Another tab may remove the window that this one has open.
pub live is_gone = @own_bookmark.window() is :made(design) and not @album.made.has(design)

live bookmark = if @is_gone { @own_bookmark.falling_back(@album.bookmark) } else { @own_bookmark }
pub live here = @bookmark.whereabouts()

pub fn go_to(there: Whereabouts) {
  @own_bookmark.go_to(there)
  keeper.change(it => it.bookmark.go_to(there))
}

// This saves nothing, so as not to race the tab that removed the window.
pub fn forget_gone_window() { @own_bookmark = @bookmark }

// The window that's open, or that was left for the studio, and its game.
pub live opened = @bookmark.window()
pub live number = @album.number(@opened) else panic("the open window is in the gallery")
pub live game = @album.progress(@opened)?.game else panic("the open window is in the gallery")
pub live puzzle = @game.puzzle
pub live evidence = Evidence.of(@game)

pub live cuts = @album.draft.cuts

// What's on the stage: the open window's game, or in the studio, the draft. The stack is kept
// apart, since it changes often and a draft is slow to lay out.
pub live stage = match @here {
  :window(_) => Stage.of_window(@puzzle)
  :studio => Stage.of_draft(@cuts)
}

pub live stack = match @here {
  :window(_) => @game.stack
  :studio => @album.draft.flakes
}

pub live last_snapshot = match @here {
  :window(_) => @game.snapshots.last()
  :studio => none
}

pub fn set_flake(index: Size, flake: Flake) {
  match @here {
    :window(_) => play(:set_flake(index, flake))
    :studio => change_draft(draft => draft.set_flake(index, flake))
  }
}

pub fn play(move: Move) {
  id = @opened
  keeper.change(it => it.play(id, move))
}

pub fn change_draft(change: pure fn(edit Draft)) { keeper.change(it => change(edit it.draft)) }

pub fn set_cut(index: Size, cut: Cut) {
  if @cuts.get(index) != cut { change_draft(draft => draft.set_cut(index, cut)) }
}

pub fn start_over(id: WindowId) {
  seed = new_seed()
  keeper.change(it => it.play(id, :start_over(seed)))
}

// This goes by the newest save, since this tab may not have heard of another's work on the draft.
pub fn copy_to_studio(design: Design, given_up: Draft?) -> CopyOutcome {
  keeper.change(it => it.copy_to_studio(design, given_up))
}

pub fn remove(design: Design) { keeper.change(it => it.remove(design)) }
