// Where a visitor is. Each tab has a bookmark of its own, and a reload goes back to the saved one.
import json { Json }
import ./design { Design }
import ./game { WindowId }
import ./picture { Picture }

pub type Whereabouts = window(WindowId) | studio

// Saves have these fields, so they mustn't change. `last_opened` is the last of our six to be
// opened, which is where the visitor goes if their made window is removed.
pub data Bookmark is Json { last_opened: Picture, last_made: Design?, is_in_studio: Bool }

pub fn Bookmark.new() -> Bookmark {
  Bookmark { last_opened: :sailboat, last_made: none, is_in_studio: false }
}

pub fn Bookmark.whereabouts(self) -> Whereabouts {
  if @is_in_studio { :studio } else { :window(@window()) }
}

// The window that's open, or that was left for the studio.
pub fn Bookmark.window(self) -> WindowId {
  if @last_made is some(design) { :made(design) } else { :ours(@last_opened) }
}

pub fn Bookmark.go_to(edit self, there: Whereabouts) {
  claim @whereabouts() == there

  @is_in_studio = there is :studio
  match there {
    :window(:ours(picture)) => (@last_opened, @last_made) = (picture, none)
    :window(:made(design)) => @last_made = design
    :studio => {}
  }
}

pub fn Bookmark.forget(edit self, removed: Design) {
  claim @window() != :made(removed)

  if @last_made == removed { @last_made = none }
}

// Gives up a made window for the last of our six that any tab has opened.
pub fn Bookmark.falling_back(self, saved: Bookmark) -> Bookmark {
  Bookmark { ..self, last_opened: saved.last_opened, last_made: none }
}
