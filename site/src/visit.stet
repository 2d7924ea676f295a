// The visitor's games and draft, which the browser keeps, and where this tab is.
import ./keeper { Loss, new_seed }
import ./rules/album { CopyOutcome }
import ./rules/bookmark { Whereabouts }
import ./rules/cut { Cut }
import ./rules/design { Design }
import ./rules/draft { Draft }
import ./rules/evidence { Evidence }
import ./rules/game { WindowId }
import ./rules/link { design_in }
import ./rules/optics { Flake }
import ./rules/progress { Move }
import ./rules/puzzle { SnapshotLimit }
import ./rules/shelf { Refusal }
import ./rules/staging { Stage }

pub live album = keeper.album

// A tab starts from the saved bookmark, and then goes its own way.
var own_bookmark = @album.bookmark

// Another tab may remove the window that this one has open.
pub live is_gone = @own_bookmark.window() is :made(design) and not @album.made.has(design)

live bookmark = if @is_gone { @own_bookmark.falling_back(@album.bookmark) } else { @own_bookmark }
pub live here = @bookmark.whereabouts()

pub fn go_to(there: Whereabouts) {
  @own_bookmark.go_to(there)
  keeper.change(it => it.bookmark.go_to(there))
}

// This saves nothing, so as not to race the tab that removed the window.
pub fn forget_gone_window() { @own_bookmark = @bookmark }

// The window that's open, or that was left for the studio, and its game.
pub live opened = @bookmark.window()
pub live number = @album.number(@opened) else panic("the open window is in the gallery")
pub live game = @album.progress(@opened)?.game else panic("the open window is in the gallery")
pub live puzzle = @game.puzzle
pub live evidence = Evidence.of(@game)

pub live cuts = @album.draft.cuts

// What's on the stage: the open window's game, or in the studio, the draft. The stack is kept
// apart, since it changes often and a draft is slow to lay out.
pub live stage = match @here {
  :window(_) => Stage.of_window(@puzzle)
  :studio => Stage.of_draft(@cuts)
}

pub live stack = match @here {
  :window(_) => @game.stack
  :studio => @album.draft.flakes
}

pub live last_snapshot = match @here {
  :window(_) => @game.snapshots.last()
  :studio => none
}

pub fn set_flake(index: Size, flake: Flake) {
  match @here {
    :window(_) => play(:set_flake(index, flake))
    :studio => change_draft(draft => draft.set_flake(index, flake))
  }
}

// This outlasts the save that replaces the unreadable one, until the visitor dismisses it.
pub var loss: Loss? = none

task notice_loss {
  run while keeper.loss is some(found)

  // A screen reader may skip an alert that's there from the start.
  await next_draw()
  @loss = found
}

pub fn dismiss_loss() { @loss = none }

pub fn play(move: Move) {
  id = @opened
  keeper.change(it => it.play(id, move))
}

pub fn change_draft(change: pure fn(edit Draft)) { keeper.change(it => change(edit it.draft)) }

pub fn set_cut(index: Size, cut: Cut) {
  if @cuts.get(index) != cut { change_draft(draft => draft.set_cut(index, cut)) }
}

pub fn start_over(id: WindowId) {
  seed = new_seed()
  keeper.change(it => it.play(id, :start_over(seed)))
}

// The window that this tab added last, with the draft that it was hidden from, if any.
var newest: (Design, Draft?)? = none

pub fn hide(title: Str, snapshot_limit: SnapshotLimit) -> WindowId {
  (draft, design) = keeper.change(it => (copy it.draft, it.hide(title, snapshot_limit)))
  @newest = (design, draft)
  :made(design)
}

pub fn add_by_link(code: Str) -> WindowId {
  design = design_in(code) else fail Refusal.not_a_window
  keeper.change(it => it.add(design))
  @newest = (design, none)
  :made(design)
}

// Whether another tab took the gallery's last place just before this one.
pub live came_too_late = @newest is some((design, _)) and keeper.save.is_crowded_out(design)

// Undoes the adding of that window, and returns true if it's the draft again. If there's a new
// draft by now, the window is left to wait for room.
pub fn take_back_newest() -> Bool {
  (design, hidden) = @newest.take() else return false
  if hidden is some(draft) {
    if @album.draft != Draft() { return false }
    keeper.change(it => it.draft = draft)
  }

  keeper.withdraw(design)
  hidden is not none
}

// This goes by the newest save, since this tab may not have heard of another's work on the draft.
pub fn copy_to_studio(design: Design, given_up: Draft?) -> CopyOutcome {
  keeper.change(it => it.copy_to_studio(design, given_up))
}

pub fn remove(design: Design) { keeper.change(it => it.remove(design)) }
