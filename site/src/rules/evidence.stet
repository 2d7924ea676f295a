// What the snapshots say about the visitor's stack. Nothing here can see past the snapshots.
import ./angle { all_angles }
import ./game { Game }
import ./optics { Flake, Setting, color_of, max_sheets }
import ./stack { Look }

// Both stacks in the light of one snapshot.
pub data Comparison { setting: Setting, hidden: Look, own: Look }

// A layout's first panes are its lone flakes, so a flake's index is its bare pane's too.
pub fn Comparison.agrees(self, pane: Int) -> Bool { @hidden.panes[pane] == @own.panes[pane] }

// Whether the hidden flake at this index could be the candidate, for all that this snapshot shows.
pub fn Comparison.allows(self, index: Int, candidate: Flake) -> Bool {
  color_of([candidate], @setting.pose()) == @hidden.panes[index]
}

pub table Fit | label: Str {
  unseen      | "not yet compared"
  differs     | "differs from a snapshot"
  possible    | "matches, but so would another"
  pinned      | "pinned down"
}

pub data Evidence { comparisons: List<Comparison>, fits: List<Fit> }

pub fn Evidence.of(game: Game) -> Evidence {
  comparisons = game.snapshots.filter_map(setting => {
    hidden = try game.snapshot_at(setting)
    some(Comparison { setting, hidden, own: game.own_look(setting.pose()) })
  })

  fits = List.filled_by(game.stack.size, index => fit_of(game, index, comparisons))
  Evidence { comparisons, fits }
}

pub fn Evidence.is_conclusive(self) -> Bool {
  @fits.all(fit => fit == :pinned) and @comparisons.all(shot => shot.hidden == shot.own)
}

const all_flakes: List<Flake> =
  all_angles.flat_map(grain => List.filled_by(max_sheets, i => Flake { sheets: i + 1, grain }))

fn fit_of(game: Game, index: Int, comparisons: [Comparison]) -> Fit {
  if comparisons.is_empty() { return :unseen }
  if not comparisons.all(shot => shot.agrees(index)) { return :differs }

  own = game.stack[index]
  has_rival = all_flakes.any(other => {
    is_same_answer = other == own or (other == own.twin() and game.picture.kit == :filters_only)
    not is_same_answer and comparisons.all(shot => shot.allows(index, other))
  })

  if has_rival { :possible } else { :pinned }
}
