import ../helpers/fixtures {
  buried_disc, full_album, game_of, moons, older_text, plain_design, progress_of, read_older,
  two_moons,
}
import ./album { Album }
import ./draft { Draft }
import ./optics { Setting }

fn win(edit album: Album, design: Design) {
  for i, flake in moons { album.play(:made(design), :set_flake(i, flake)) }
  album.play(:made(design), :unveil)
}

test "hiding trims the title, adds the window veiled, and starts a new draft" {
  var album = Album(7)
  for i, flake in moons { album.draft.set_flake(i, flake) }
  expect album.hide("  \u{a0}", 3) fails Refusal.bad_title
  expect album.hide(" Two moons ", 3) == two_moons()
  expect album.number(:made(two_moons())) == 7 and album.draft == Draft()
  expect progress_of(album, :made(two_moons())) == Progress { game: game_of(two_moons()) }
}

test "a draft with a named flake can't be hidden" {
  var album = Album(7)
  album.draft = Draft.of(buried_disc, moons + [moons[0]]) else panic("it's on the stage")
  expect album.hide("Buried", 3) fails Refusal.not_a_window
}

test "a made window is started over only once it's unveiled, and keeps its best stars" {
  var album = full_album()
  design = two_moons("No. 8")
  for move in [Move.snap(Setting {}), :unveil, :start_over(1)] { album.play(:made(design), move) }
  expect progress_of(album, :made(design)).game.snapshots_left() == 2
  win(edit album, design)
  expect read_older(older_text(album)) == album
  album.play(:made(design), :start_over(1))
  expect progress_of(album, :made(design)) == Progress { game: game_of(design), best: 2 }
}

test "a full gallery refuses a new window, but not one that it has" {
  var album = full_album()
  win(edit album, two_moons("No. 9"))
  for i, flake in moons { album.draft.set_flake(i, flake) }
  before = copy album
  expect album.hide("Two moons", 3) fails Refusal.full
  expect album.add(two_moons()) fails Refusal.full
  expect album.add(plain_design(buried_disc)) fails Refusal.not_a_window
  album.add(two_moons("No. 9"))
  expect album == before
  expect album.hide("No. 9", 3) == two_moons("No. 9") and album.made == before.made
}

test "the windows after a removed one close up in order, and it comes back afresh" {
  var album = full_album()
  for title in ["No. 8", "No. 9"] { win(edit album, two_moons(title)) }
  album.remove(two_moons("No. 8"))
  album.play(:made(two_moons("No. 8")), :snap(Setting {}))
  album.add(two_moons("No. 8"))
  expect album.made.designs() == [7, 9, 10, 11, 12, 8].map(number => two_moons("No. {number}"))
  expect album.made.designs().map(design => Int(progress_of(album, :made(design)).best))
    == [0, 3, 0, 0, 0, 0]
}

test "a window is copied only while it's unveiled, whatever the visitor has agreed to" {
  var album = full_album()
  design = two_moons("No. 8")
  for i, flake in moons { album.play(:made(design), :set_flake(i, flake)) }
  expect album.copy_to_studio(design, Draft()) == :unavailable
  win(edit album, design)
  album.play(:made(design), :start_over(1))
  expect album.copy_to_studio(design, Draft()) == :unavailable and album.draft == Draft()

  win(edit album, design)
  before = copy album.made
  expect album.copy_to_studio(design, none) == :copied and album.made == before
  expect album.draft.cuts == Draft().cuts and album.draft.flakes == moons
  album.remove(design)
  expect album.copy_to_studio(design, none) == :unavailable
}

test "a draft with any work in it is replaced only if that very draft is given up" {
  var album = full_album()
  design = two_moons("No. 8")
  win(edit album, design)
  if each(false, true) { expect album.copy_to_studio(design, none) == :copied }
  earlier = copy album.draft
  match each("add", "move", "grain") {
    "add" => album.draft.add()
    "move" => album.draft.step(0, 0, 1)
    else => album.draft.set_flake(0, album.draft.flakes[0].twin())
  }

  before = copy album
  for given_up in [none, some(earlier)] {
    expect album.copy_to_studio(design, given_up) == :would_replace(before.draft)
    expect album == before
  }

  expect album.copy_to_studio(design, before.draft) == :copied
  expect album.copy_to_studio(design, none) == :copied
  expect album.hide("No. 8", 3) == design and album.made == before.made
}

test "two windows that differ only in what they hide are two windows" {
  var album = Album(7)
  album.add(two_moons())
  album.add(Design("Two moons", 3, Draft().cuts, moons.reversed()))
  expect album.windows().size == 8
}

test "going on takes in the made windows" {
  var album = full_album()
  win(edit album, two_moons("No. 8"))
  (from, to) = each((6, 7), (7, 9), (12, 1))
  expect album.next_after(album.windows()[from - 1]) == album.windows()[to - 1]
}

test "a save is refused if a made window's game isn't its own, or breaks a rule" {
  var album = Album(7)
  album.add(two_moons())
  saved = older_text(album)
  (from, to) = each(
    (`"hidden":[{"sheets":7,"grain":30}`, `"hidden":[{"sheets":6,"grain":30}`),
    (`"snapshot_limit":3`, `"snapshot_limit":7`),
    (`"x":25`, `"x":-20`),
  )

  expect saved.contains(from)
  expect read_older(saved.replace(from, to)) is none
}
