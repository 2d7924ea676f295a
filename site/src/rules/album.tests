import ./stack { deal }

test "starting over deals a new stack and keeps the stars" {
  var album = Album(7)
  album.play(:sailboat, :snap(Setting {}))
  for i, flake in deal(:sailboat, 7) { album.play(:sailboat, :set_flake(i, flake)) }
  album.play(:sailboat, :unveil)
  expect json.try_decode<Album>(json.encode(album)) == album

  album.play(:sailboat, :start_over(8))
  expect album.game(:sailboat) == Game(:sailboat, 8)
  expect album.best(:sailboat) == 3 and album.best(:tulip) == 0
}

test "a saved album that breaks a rule isn't read" {
  saved = json.encode(Album(7))
  (from, to) = each(
    (`"is_unveiled":false`, `"is_unveiled":true`),
    (`"sheets":4`, `"sheets":4.5`),
    (`"grain":45`, `"grain":44`),
    (`"snapshots":[]`, `"snapshots":[{"bottom":0,"top":90,"test_flake":45}]`),
  )

  expect saved.contains(from)
  expect json.try_decode<Album>(saved.replace(from, to)) is none
}

test "going on visits every picture once, and then stops" {
  var album = Album(0), visited = List<Int>(), next = some(Picture.hummingbird)
  while next is some(picture) {
    visited.push(picture.number())
    for i, flake in deal(picture, Int(picture)) { album.play(picture, :set_flake(i, flake)) }
    album.play(picture, :unveil)
    next = album.next_after(picture)
  }

  expect visited == [5, 6, 1, 2, 3, 4]
}
