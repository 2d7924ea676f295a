// Keeps the album in the browser's storage, in the parts that rules/save.stet gives.
import json
import storage
import widgets/toasts
import ./rules/album { Album }
import ./rules/design { Design }
import ./rules/older_save { OlderSave }
import ./rules/save { Part, Save, Write }

const older_key = "album"
const prefix = "album/"
const unread = ".unread"

pub fn new_seed() -> Int { Random.below(1_000_000_000) }

var new_album = OlderSave.of(Album(new_seed()))

// Older versions saved the whole album here.
live older = storage.slot(older_key, @new_album)
live base = @older.value.album()

// `text` is what a key held when this tab last looked. `part` is what the tab goes by, which is
// something else if that text can't be read, or if a write has failed.
data Entry { text: Text? = none, part: Part? = none, state: State = :saved }

// An unreadable text is set aside once it has been copied to a key that ends in ".unread".
type State = saved | unsaved | unreadable | set_aside

var entries = read_entries(Map())

live other_tabs = storage.watch(prefix, on.outside_change: catch_up())

pub live save = Save { base: @base, parts: @entries.values().filter_map(entry => entry.part) }
pub live album = @save.album()

// A made window is slow to read, so only the texts that have changed are read again. Another tab's
// write also takes the place of one that failed here, which would otherwise erase it later.
fn read_entries(take known: Map<Text, Entry>) -> Map<Text, Entry> {
  stored = Storage.keys(:local).filter(key => key.starts_with(prefix) and not key.ends_with(unread))
  for key in Set.of(known.keys() + stored) {
    edit entry = known.get_or_insert(key, Entry {})
    text = Storage.get(:local, key)
    if text != entry.text { entry = read_entry(key, text, entry.part.take()) }
  }

  known.retain((_, entry) => entry != Entry {})
  known
}

// A tab that already has a part loses nothing to a bad text, and goes on with it.
fn read_entry(key: Str, found: Text?, take known: Part?) -> Entry {
  text = found else return Entry {}
  if json.try_decode<Part>(text) is some(part) and prefix + part.key().name() == key {
    return Entry { text, part }
  }

  is_copied = Storage.get(:local, key + unread) == text
  Entry { text, part: known, state: if is_copied { :set_aside } else { :unreadable } }
}

fn catch_up() {
  @older.read_again()
  @entries = read_entries(@entries)
}

// Makes the change to the newest album that this tab can see. If it fails, nothing is changed.
pub fn change<R: Owned, E>(make_change: pure fn(edit Album) -> R fails E) -> R fails E {
  catch_up()
  var changed = copy @album
  outcome = make_change(edit changed)
  write(@save.writes(changed, Clock.now().ms()))
  outcome
}

pub fn take_back_late(design: Design) {
  catch_up()
  write(@save.taking_back_late(design))
}

fn write(writes: [Write]) {
  set_bad_texts_aside()
  for next in writes {
    key = prefix + next.key().name()
    set_aside(key)
    text = @entries.get(key)?.text

    // It goes last, since that's the order that they're stored in.
    @entries.retain((other, _) => other != key)
    @entries[key] = Entry {
      text,
      part: if next is :put(part) { part } else { none },
      state: :unsaved,
    }
  }

  if store_unsaved() { report_failure.stop() } else { report_failure() }
}

// It stops at a failure, since the later writes may depend on that one.
fn store_unsaved() -> Bool {
  for key, entry in copy @entries {
    if entry.state != :unsaved { continue }
    text = entry.part.map(part => json.encode(part))
    if not Storage.set(:local, key, text) { return false }
    @entries[key] = Entry { text, part: entry.part }
  }

  true
}

action report_failure() {
  skip if running

  words = "Your changes couldn't be saved on this device."
  while await toasts.show_with_button(words, "Try again", kind: :error, duration: 0s) {
    catch_up()
    if store_unsaved() { return }
  }
}

fn Entry.is_lost(self) -> Bool { @state == :unreadable and @part is none }

pub table Loss | words: Str {
  whole        | "Your saved games couldn't be read, so you're starting afresh."
  part         | "Some of your saved work couldn't be read, and has been lost."
}

// What this tab has never been able to read, until something has been saved.
pub live loss: Loss? = {
  is_older_lost = @older.is_unreadable and @older.found is none
  if not is_older_lost and not @entries.any((_, entry) => entry.is_lost()) {
    none
  } else if @older.found is none and @save.parts.is_empty() {
    :whole
  } else {
    :part
  }
}

fn set_bad_texts_aside() {
  if @older.is_unreadable
      and Storage.set(:local, older_key + unread, Storage.get(:local, older_key)) {
    _ = Storage.set(:local, older_key, json.encode(@older.value))
    @older.read_again()
  }

  for key, entry in copy @entries {
    if entry.is_lost() { set_aside(key) }
  }
}

// The text itself stays, since another tab may be writing to its key.
fn set_aside(key: Str) {
  edit entry = @entries.get(key) else return
  if entry.state == :unreadable and Storage.set(:local, key + unread, entry.text) {
    entry.state = :set_aside
  }
}
