// An album as the browser keeps it. A tab may not yet have heard of another's latest writes, and
// has no lock to wait on. So each game, each made window's arrival and the draft has a key of its
// own, and a change writes only the keys of what it changed.
import json { Json }
import ./album { Album }
import ./bookmark { Bookmark }
import ./design { Design }
import ./draft { Draft }
import ./game { WindowId }
import ./link { code_of }
import ./progress { Progress }
import ./shelf { Shelf }

// A made window as it came to the gallery. `time` is in milliseconds, and gives the order.
pub data Arrival is Json { time: Int, progress: Progress }

// A removal takes a made window out of the base, since writing that would race other tabs.
pub type Part =
  | game(Progress)
  | arrival(Arrival)
  | removal(Design)
  | draft(Draft)
  | bookmark(Bookmark)

pub Part is Json { is_saved = true }

// Two tabs may each add the same window, and the later mustn't take its place in the order.
pub type Key = game(WindowId) | arrival(WindowId, time: Int) | removal(Design) | draft | bookmark

pub fn Part.key(self) -> Key {
  match self {
    :game(progress) => :game(progress.game.window())
    :arrival(arrival) => :arrival(arrival.progress.game.window(), arrival.time)
    :removal(design) => :removal(design)
    :draft(_) => :draft
    :bookmark(_) => :bookmark
  }
}

fn Key.window(self) -> WindowId? {
  match self {
    :game(id) | :arrival(id, _) => id
    :removal(design) => :made(design)
    :draft | :bookmark => none
  }
}

// Saves are found by these names, so they mustn't change.
pub fn Key.name(self) -> Text {
  match self {
    :game(id) => "game/{name_of(id)}"
    :arrival(id, time) => "arrival/{name_of(id)}/{time}"
    :removal(design) => "removal/{code_of(design)}"
    :draft => "draft"
    :bookmark => "bookmark"
  }
}

fn name_of(id: WindowId) -> Text {
  match id {
    :ours(picture) => picture.name
    :made(design) => code_of(design)
  }
}

pub type Write = put(Part) | erase(Key)

pub fn Write.key(self) -> Key {
  match self {
    :put(part) => part.key()
    :erase(key) => key
  }
}

// `base` gives whatever has no part. It's the album that an older version saved, or a new one.
pub data Save { base: Album, parts: List<Part> }

fn Save.part(self, key: Key) -> read Part? { @parts.first_where(part => part.key() == key) }

// How each of these games stands now. A tab of an older version may win stars in the base.
fn Save.latest(self, games: [Progress]) -> List<Progress> {
  claim result.size == games.size
  claim every i, now in result { now.game.window() == games[i].game.window() }
  claim every now in result { @is_up_to_date(now) }

  games.map(first => {
    some(:game(saved)) = @part(:game(first.game.window())) else return first
    Progress { game: saved.game, best: max(saved.best, first.best) }
  })
}

// If this window's game has been saved, it's that game, with at least those stars.
spec fn Save.is_up_to_date(self, shown: Progress) -> Bool {
  if @part(:game(shown.game.window())) is some(:game(saved)) {
    identical(shown.game, saved.game) and shown.best >= saved.best
  }
}

fn Save.arrivals(self) -> List<Arrival> {
  @parts
    .filter_map(part => if part is :arrival(arrival) { some(arrival) } else { none })
    .sorted_by(arrival => (arrival.time, name_of(arrival.progress.game.window())))
}

// The made windows as they came, in order. There may be more than the gallery has room for.
fn Save.made(self) -> List<Progress> {
  kept = @base.made.designs().filter(design => @part(:removal(design)) is none)
  kept.filter_map(design => @base.progress(:made(design)))
    + @arrivals().map(arrival => arrival.progress)
}

pub fn Save.album(self) -> Album {
  // A game or a draft that's been saved is the one that's shown, whatever else is in the save.
  claim every id: WindowId {
    if result.progress(id) is some(shown) { @is_up_to_date(shown) }
  }

  claim if @part(:draft) is some(:draft(saved)) { result.draft == saved }

  draft = if @part(:draft) is some(:draft(saved)) { saved } else { @base.draft }
  bookmark = if @part(:bookmark) is some(:bookmark(saved)) { saved } else { @base.bookmark }
  Album.of(@latest(@base.ours), Shelf.of(@latest(@made())), draft, bookmark)
}

// What to write so that the album becomes `changed`. A hidden window comes before the draft, so
// that one of them is left if the browser runs out of room.
pub fn Save.writes(self, changed: Album, now: Int) -> List<Write> {
  // However out of date this save is, nothing is written over a window or a draft that the change
  // left alone.
  claim every write in result {
    if write.key().window() is some(id) { @album().progress(id) != changed.progress(id) }
  }

  claim if changed.draft == @album().draft {
    every write in result { write.key() != :draft }
  }

  was = @album()
  var writes = List<Write>()
  for id in Set.of(was.windows() + changed.windows()) {
    invariant every write in writes {
      write.key().window() is some(its) and was.progress(its) != changed.progress(its)
    }

    writes += @writes_for(id, was, changed, now)
  }

  if changed.draft != was.draft { writes.push(:put(:draft(changed.draft))) }
  if changed.bookmark != was.bookmark { writes.push(:put(:bookmark(changed.bookmark))) }
  writes
}

fn Save.writes_for(self, id: WindowId, was: Album, changed: Album, now: Int) -> List<Write> {
  claim every write in result { write.key().window() == id }
  claim if was.progress(id) == changed.progress(id) { result.is_empty() }

  if was.progress(id) == changed.progress(id) { return [] }
  progress = changed.progress(id) else return @removing(id)
  if was.progress(id) is not none { return [:put(:game(progress))] }

  // It comes last, even if the clock has been put back.
  time = max(now, @arrivals().last().map(last => last.time + 1) else now)

  // A move that crossed with the window's removal may have left its game behind.
  @erasing(id) + [:put(:arrival(Arrival { time, progress }))]
}

fn Save.removing(self, id: WindowId) -> List<Write> {
  if id is :made(design) and @base.made.has(design) {
    [Write.put(:removal(design))] + @erasing(id)
  } else {
    @erasing(id)
  }
}

fn Save.erasing(self, id: WindowId) -> List<Write> {
  @parts
    .map(part => part.key())
    .filter(key => key.window() == id and key is not :removal(_))
    .map(key => Write.erase(key))
}

// Two tabs can each take the gallery's last place. It goes to the window that came first, and the
// other is late.
pub fn Save.is_late(self, design: Design) -> Bool {
  id = WindowId.made(design)
  @made().any(first => first.game.window() == id) and not Shelf.of(@made()).has(design)
}

// What to write to take back a late window. One that has been played waits for room instead.
pub fn Save.taking_back_late(self, design: Design) -> List<Write> {
  // It touches no other window, and no game.
  claim every write in result { write.key() is :arrival(id, _) and id == :made(design) }

  is_played = @part(:game(:made(design))) is not none
  if @is_late(design) and not is_played { @erasing(:made(design)) } else { [] }
}
