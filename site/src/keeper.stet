// Keeps the album in the browser's storage, in the parts that rules/save.stet gives.
import json
import storage
import widgets/toasts
import ./rules/album { Album }
import ./rules/design { Design }
import ./rules/older_save { OlderSave }
import ./rules/save { Part, Save, Write }

const older_key = "album"
const prefix = "album/"
const unread = ".unread"

pub fn new_seed() -> Int { Random.below(1_000_000_000) }

var new_album = OlderSave.of(Album(new_seed()))

// Older versions saved the whole album here.
live older = storage.slot(older_key, @new_album)
live base = @older.value.album()

// `text` is what a key held when this tab last looked. `part` is what the tab goes by, which is
// something else if that text can't be read, or if the key is unsaved. A bad text is one that can't
// be read, and hasn't yet been set aside.
data Entry { text: Text? = none, part: Part? = none, has_bad_text: Bool = false }

var entries = read_entries(Map())

// The keys whose writes the browser hasn't yet taken, in the order to make them.
var unsaved = List<Text>()

live other_tabs = storage.watch(prefix, on.outside_change: catch_up())

pub live save = Save { base: @base, parts: @entries.values().filter_map(entry => entry.part) }
pub live album = @save.album()

// A made window is slow to read, so only the texts that have changed are read again.
fn read_entries(take known: Map<Text, Entry>) -> Map<Text, Entry> {
  stored = Storage.keys(:local).filter(key => key.starts_with(prefix) and not key.ends_with(unread))
  for key in Set.of(known.keys() + stored) {
    edit entry = known.get_or_insert(key, Entry {})
    text = Storage.get(:local, key)
    if text != entry.text { entry = read_entry(key, text, entry.part.take()) }
  }

  known.retain((_, entry) => entry != Entry {})
  known
}

// A tab that already has a part loses nothing to a bad text, and goes on with it.
fn read_entry(key: Str, found: Text?, take known: Part?) -> Entry {
  text = found else return Entry {}
  if json.try_decode<Part>(text) is some(part) and prefix + part.key().name() == key {
    return Entry { text, part }
  }

  Entry { text, part: known, has_bad_text: Storage.get(:local, key + unread) != text }
}

fn catch_up() {
  // Another tab's write takes the place of one that failed here, which would otherwise erase it.
  @unsaved = @unsaved.filter(key => Storage.get(:local, key) == @entries.get(key)?.text)
  @older.read_again()
  @entries = read_entries(@entries)
}

// Makes the change to the newest album that this tab can see. If it fails, nothing is changed.
pub fn change<R: Owned, E>(make_change: pure fn(edit Album) -> R fails E) -> R fails E {
  catch_up()
  var changed = copy @album
  outcome = make_change(edit changed)
  write(@save.writes(changed, Clock.now().ms()))
  outcome
}

pub fn take_back_late(design: Design) {
  catch_up()
  write(@save.taking_back_late(design))
}

fn write(writes: [Write]) {
  keys = writes.map(next => prefix + next.key().name())
  set_bad_texts_aside(keys)
  for i, key in keys {
    part = if writes[i] is :put(put) { some(put) } else { none }
    @entries[key] = Entry { text: @entries.get(key)?.text, part }
    @unsaved.retain(other => other != key)
    @unsaved.push(key)
  }

  if store_unsaved() { report_failure.stop() } else { report_failure() }
}

// It stops at a failure, since the later writes may depend on that one.
fn store_unsaved() -> Bool {
  for key in copy @unsaved {
    text = @entries.get(key)?.part.map(part => json.encode(part))
    if not Storage.set(:local, key, text) { return false }
    @entries.get_or_insert(key, Entry {}).text = text
    @unsaved.retain(other => other != key)
  }

  true
}

action report_failure() {
  skip if running

  words = "Your changes couldn't be saved on this device."
  while await toasts.show_with_button(words, "Try again", kind: :error, duration: 0s) {
    catch_up()
    if store_unsaved() { return }
  }
}

fn Entry.is_lost(self) -> Bool { @has_bad_text and @part is none }

pub table Loss | words: Str {
  whole        | "Your saved games couldn't be read, so you're starting afresh."
  part         | "Some of your saved work couldn't be read, and has been lost."
}

// What this tab has never been able to read, until something has been saved.
pub live loss: Loss? = {
  is_older_lost = @older.is_unreadable and @older.found is none
  if not is_older_lost and not @entries.any((_, entry) => entry.is_lost()) {
    none
  } else if @older.found is none and @save.parts.is_empty() {
    :whole
  } else {
    :part
  }
}

// Keeps a copy of a key's text, and returns false if the browser won't.
fn set_aside(key: Str) -> Bool { Storage.set(:local, key + unread, Storage.get(:local, key)) }

// Before a write, this sets aside each bad text that stands for lost work or will be overwritten.
fn set_bad_texts_aside(keys_to_write: [Text]) {
  // The older save gives whatever has no part, so this tab's goes in the bad one's place.
  if @older.is_unreadable and set_aside(older_key) {
    _ = Storage.set(:local, older_key, json.encode(@older.value))
    @older.read_again()
  }

  // A part's bad text stays, since another tab may be writing to its key.
  lost = @entries.keys().filter(key => @entries[key].is_lost())
  for key in lost + keys_to_write {
    edit entry = @entries.get(key) else continue
    if entry.has_bad_text and set_aside(key) { entry.has_bad_text = false }
  }
}
