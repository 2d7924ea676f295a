import json
import ../helpers/fixtures { older_text, progress_of, read_older }
import ./dealing { deal }
import ./optics { Flake, Setting }

test "starting over deals a new stack and keeps the stars" {
  var album = Album(7)
  album.play(:ours(:sailboat), :snap(Setting {}))
  for i, flake in deal(:sailboat, 7) { album.play(:ours(:sailboat), :set_flake(i, flake)) }
  album.play(:ours(:sailboat), :unveil)
  expect read_older(older_text(album)) == album

  album.play(:ours(:sailboat), :start_over(8))
  expect progress_of(album, :ours(:sailboat)).game == Game(:sailboat, 8)
  expect progress_of(album, :ours(:sailboat)).best == 3
    and progress_of(album, :ours(:tulip)).best == 0
}

// Deals the tulip afresh, misses so many times, and then builds the right stack without trying it.
fn solve_after(edit album: Album, misses: Int) {
  album.play(:ours(:tulip), :start_over(3))
  for i, flake in deal(:tulip, 3) { album.play(:ours(:tulip), :set_flake(i, flake)) }
  for miss in 0..misses {
    album.play(:ours(:tulip), :set_flake(0, Flake { sheets: 1, grain: 15 * miss }))
    album.play(:ours(:tulip), :unveil)
  }

  album.play(:ours(:tulip), :set_flake(0, deal(:tulip, 3)[0]))
}

test "a window's best stars are those of its best win, and come only when the veil lifts" {
  var album = Album(7)
  for (misses, before, after) in [(2, 0, 1), (1, 1, 2), (4, 2, 2), (0, 2, 3)] {
    solve_after(edit album, misses)
    expect progress_of(album, :ours(:tulip)).best == before
    album.play(:ours(:tulip), :unveil)
    expect Picture.all.map(picture => Int(progress_of(album, :ours(picture)).best))
      == [0, after, 0, 0, 0, 0]
  }
}

test "a save may have the peacock's three snapshots, but not a fourth" {
  count = each(3, 4)
  shots = List.filled_by(count, i => `{"bottom":` + "{15 * i}" + `,"top":90}`).join(",")
  saved = json.encode(Game(:peacock, 7)).replace(`"snapshots":[]`, `"snapshots":[` + shots + "]")
  expect json.try_decode<Game>(saved).map(game => game.snapshots_left())
    == if count == 3 { some(0) } else { none }
}

test "going on visits every picture once, and then stops" {
  var album = Album(0), visited = List<Int>(), next = some(WindowId.ours(:hummingbird))
  while next is some(:ours(picture)) {
    visited.push(picture.number())
    for i, flake in deal(picture, Int(picture)) { album.play(:ours(picture), :set_flake(i, flake)) }
    album.play(:ours(picture), :unveil)
    next = album.next_after(:ours(picture))
  }

  expect visited == [5, 6, 1, 2, 3, 4] and next is none
}
