import ../helpers/fixtures { two_moons }

test "forgetting a made window goes back to the last of our six, and doesn't leave the studio" {
  var bookmark = Bookmark()
  bookmark.go_to(:window(:ours(:fish)))
  bookmark.go_to(:window(:made(two_moons())))
  bookmark.forget(two_moons("Other"))
  expect bookmark.whereabouts() == :window(:made(two_moons()))

  var in_studio = copy bookmark
  in_studio.go_to(:studio)
  in_studio.forget(two_moons())
  expect in_studio.whereabouts() == :studio
  bookmark.forget(two_moons())
  expect bookmark.whereabouts() == :window(:ours(:fish))
}
