// How a made window comes to the gallery, from the studio or by a link, and is taken back if it's
// late for the last place.
import router
import ./bench
import ./keeper
import ./rules/design { Design }
import ./rules/draft { Draft }
import ./rules/link { design_in }
import ./rules/puzzle { SnapshotLimit }
import ./rules/shelf { Refusal }
import ./visit

// Why the latest link wasn't opened, or a late window was taken back.
pub var refusal: Refusal? = none

pub fn dismiss_refusal() { @refusal = none }

// The window that this tab added last, with the draft that it was hidden from, if any.
var newest: (Design, Draft?)? = none

fn open_newest(design: Design, hidden_from: Draft?) {
  @newest = (design, hidden_from)
  bench.open(:window(:made(design)))
}

// It fails with a Refusal, which is for the caller to show.
pub fn hide_draft(title: Str, snapshot_limit: SnapshotLimit) {
  (draft, design) = keeper.change(it => (copy it.draft, it.hide(title, snapshot_limit)))
  open_newest(design, draft)
}

fn open_link(code: Str) {
  design = design_in(code) else fail Refusal.not_a_window
  keeper.change(it => it.add(design))
  open_newest(design, none)
}

// The page has no other use for a fragment, so even the stump of a code is taken for a link.
task follow_link {
  run while router.fragment() != ""

  // A screen reader may skip a refusal that's there from the start.
  await next_draw()
  @refusal = none
  open_link(router.fragment()) catch refused { @refusal = refused }

  // Otherwise a reload would go back to the window, or bring it back once it's removed.
  router.replace(router.with_current_query("/"))
}

live is_late = @newest is some((design, _)) and keeper.save.is_late(design)

// A window that was hidden becomes the draft again. If there's a new draft by now, the window is
// left to wait for room.
task take_back_late {
  run while @is_late

  @refusal = :full
  (design, hidden_from) = @newest.take() else return
  if hidden_from is some(draft) {
    if visit.album.draft != Draft() { return }
    visit.change_draft(it => it = draft)
  }

  keeper.take_back_late(design)
  if hidden_from is not none { bench.open(:studio) }
}
