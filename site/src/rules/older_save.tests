import ../helpers/fixtures { older_text, progress_of, read_older }

// A save is checked against the rules as it's read, so a stricter rule could lose a visitor's work.
// In this one, the sailboat was won with twin grains, and the tulip was refused for an overlap.
const earlier_save: Str = embed "samples/album.json"

test "an album that an older version saved is still read" {
  album = read_older(earlier_save) else panic("the save was refused")
  expect progress_of(album, :ours(:sailboat)).game.stars() == 2
    and progress_of(album, :ours(:sailboat)).best == 2
  expect progress_of(album, :ours(:tulip)).game.faults().map(pane => pane.flakes) == [[0, 1]]
  expect progress_of(album, :ours(:fish)).game.was_just_refused()
    and progress_of(album, :ours(:fish)).game.snapshots_left() == 5
  expect album.windows().size == 6 and album.draft == Draft()
  expect album.bookmark.whereabouts() == :window(:ours(:fish))
}

test "a saved album that breaks a rule isn't read" {
  saved = older_text(Album(7))
  (from, to) = each(
    (`"is_unveiled":false`, `"is_unveiled":true`),
    (`"sheets":4`, `"sheets":4.5`),
    (`"grain":45`, `"grain":44`),
    (`"snapshots":[]`, `"snapshots":[{"bottom":0,"top":90,"test_flake":45}]`),
  )

  expect saved.contains(from)
  expect read_older(saved.replace(from, to)) is none
}
