// All that a player is given of a window, whether it's one of our six or one that a visitor made.
import unicode
import ./cut { Cut }
import ./draft { can_be_drafted }
import ./kit { Kit }
import ./layout { Layout }
import ./picture { Picture }
import ./room { crowded, lies_alone, places_of }

pub type Puzzle = ours(Picture) | made(Made)

// One of our six is saved by its name alone, as it always was.
pub type SavedPuzzle = sailboat | tulip | fish | butterfly | hummingbird | peacock | made(Made)

pub Puzzle is StandIn {
  fn stand_in(self) -> SavedPuzzle {
    match self {
      :ours(:sailboat) => :sailboat
      :ours(:tulip) => :tulip
      :ours(:fish) => :fish
      :ours(:butterfly) => :butterfly
      :ours(:hummingbird) => :hummingbird
      :ours(:peacock) => :peacock
      :made(made) => :made(made)
    }
  }

  fn from_stand_in(take saved: SavedPuzzle) -> Puzzle? {
    match take saved {
      :sailboat => :ours(:sailboat)
      :tulip => :ours(:tulip)
      :fish => :ours(:fish)
      :butterfly => :ours(:butterfly)
      :hummingbird => :ours(:hummingbird)
      :peacock => :ours(:peacock)
      :made(made) => :made(made)
    }
  }
}

pub fn Puzzle.layout(self) -> read Layout {
  match self {
    :ours(picture) => picture.layout()
    :made(made) => made.layout
  }
}

pub fn Puzzle.flake_count(self) -> Size { @layout().places.size }

pub fn Puzzle.kit(self) -> Kit {
  if self is :ours(picture) { picture.kit } else { :with_test_flake }
}

pub fn Puzzle.snapshot_limit(self) -> Int {
  match self {
    :ours(picture) => picture.snapshot_limit
    :made(made) => made.plan.snapshot_limit
  }
}

pub fn Puzzle.title(self) -> Text {
  match self {
    :ours(picture) => picture.title
    :made(made) => made.plan.title
  }
}

pub const least_snapshots = 3
pub const most_snapshots = 6
pub const longest_title = 30

pub type SnapshotLimit = Int where least_snapshots <= it <= most_snapshots

pub fn is_title(text: Str) -> Bool {
  unicode.trim(text) == text and 1 <= unicode.grapheme_count(text) <= longest_title
}

// What a maker chooses, apart from the sheets and grains. It hasn't been checked.
pub data Plan { title: Text, snapshot_limit: SnapshotLimit, cuts: List<Cut> }

// A plan that the studio could hide. Its layout is slow to work out, and so is kept with it.
pub type Made { pub readonly plan: Plan, pub readonly layout: Layout }
  claim can_be_drafted(@plan.cuts) and @layout.places.size == @plan.cuts.size
  claim every i, place in @layout.places { identical(place.outline, @plan.cuts[i].outline()) }
  claim every flake in 0..@layout.places.size { lies_alone(@layout.places, flake) }

pub Made is StandIn {
  fn stand_in(self) -> Plan { @plan }
  fn from_stand_in(take plan: Plan) -> Made? { Made.of(plan) }
}

pub fn Made.of(plan: Plan) -> Made? {
  claim (result is not none)
    == (is_title(plan.title) and can_be_drafted(plan.cuts) and crowded(places_of(plan.cuts)) == [])

  claim if result is some(made) { made.plan == plan }

  if not is_title(plan.title) or not can_be_drafted(plan.cuts) { return none }
  places = places_of(plan.cuts)
  if not crowded(places).is_empty() { return none }
  Made { plan, layout: Layout.sketch(places) }
}
