import ../helpers/fixtures { moons, two_moons }
import ./optics { Setting }
import ./picture { Picture }

fn Save.apply(edit self, writes: [Write]) {
  for write in writes {
    @parts.retain(part => part.key().name() != write.key().name())
    if write is :put(part) {
      @parts.push(json.try_decode<Part>(json.encode(part)) else panic("a part reads back"))
    }
  }
}

type Title = Int where 0 <= it < 8

type Change =
  | snap(picture: Picture, is_turned: Bool)
  | add(Title)
  | win(Title)
  | remove(Title)
  | add_flake
  | open(Picture)

fn titled(title: Title) -> Design { two_moons("No. {title}") }

fn changed_by(take album: Album, change: Change) -> Album {
  match change {
    :snap(picture, is_turned) => {
      album.play(:ours(picture), :snap(Setting { bottom: if is_turned { 30 } else { 0 } }))
    }
    :add(title) => album.add(titled(title)) catch _ {}
    :win(title) => {
      for i, flake in moons { album.play(:made(titled(title)), :set_flake(i, flake)) }
      album.play(:made(titled(title)), :unveil)
    }
    :remove(title) => album.remove(titled(title))
    :add_flake => album.draft.add()
    :open(picture) => album.bookmark.go_to(:window(:ours(picture)))
  }

  album
}

// An older version's save, with four made windows.
fn earlier() -> Save {
  var base = Album(7)
  for title in 0..4 { base.add(titled(title)) }
  Save { base: changed_by(base, :win(1)), parts: [] }
}

type Changes<T> = List<T> where it.size <= 12

test "a save reads back as the album that was changed, even if the clock jumps about" (
  changes: Changes<(Change, u8)>,
) {
  set_time_limit(120s)
  var save = earlier(), album = earlier().base
  for (change, now) in changes {
    album = changed_by(album, change)
    save.apply(save.writes(album, now))
    expect save.album() == album and save.album().windows() == album.windows()
  }
}

// Each change is made by a tab that has missed up to three of those before it.
test "a tab that's behind takes no other window's game, stars or place, and leaves the draft" (
  changes: Changes<(Change, u8)>,
) {
  set_time_limit(120s)
  var history: List<Save> = [earlier()]
  for now, (change, lag) in changes {
    var save = copy history[now]
    before = save.album()
    seen = history[max(0, now - Int(lag % 4))]
    save.apply(seen.writes(changed_by(seen.album(), change), now))
    own = match change {
      :snap(picture, _) => some(WindowId.ours(picture))
      :win(title) | :remove(title) => some(WindowId.made(titled(title)))
      :add(_) | :add_flake | :open(_) => none
    }

    after = save.album()
    others = before.windows().filter(id => id != own)
    expect after.windows().filter(id => others.has(id)) == others
    expect others.all(id => after.progress(id) == before.progress(id))
    expect after.draft == before.draft or change == :add_flake
    history.push(save)
  }
}

test "the last place goes to the first to come, and a played window isn't taken back" {
  var save = earlier()
  save.apply(save.writes(changed_by(save.album(), :add(4)), 10))
  first = save.writes(changed_by(save.album(), :add(6)), 20)
  var late = copy save
  second = late.writes(changed_by(late.album(), :add(5)), 21)
  late.apply(second)
  is_played = each(false, true)
  play = if is_played { late.writes(changed_by(late.album(), :win(5)), 22) } else { [] }
  save.apply(if each(true, false) { first + second + play } else { second + play + first })
  expect save.album().number(:made(titled(6))) == 12 and save.taking_back_late(titled(6)).is_empty()
  expect save.is_late(titled(5))

  save.apply(save.taking_back_late(titled(5)))
  save.apply(save.writes(changed_by(save.album(), :remove(0)), 30))
  expect save.album().progress(:made(titled(5))).map(progress => Int(progress.best))
    == if is_played { some(3) } else { none }
}
