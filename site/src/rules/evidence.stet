// What the snapshots and the latest hint say of the visitor's stack. Nothing here sees past them.
import ./angle { all_angles }
import ./game { Game }
import ./kit { Kit }
import ./layout { Pane }
import ./optics { Flake, Setting, color_of, max_sheets }
import ./puzzle { Puzzle }
import ./stack { Look, differ_in, pane_color, quarter_turns, shows }

part proofs/evidence

// Both stacks in the light of one snapshot.
pub data Comparison { setting: Setting, hidden: Look, own: Look }

// A layout's lone panes come first, so a flake's index is its lone pane's too.
pub fn Comparison.agrees(self, pane: Int) -> Bool { @hidden.panes[pane] == @own.panes[pane] }

// Whether the hidden flake at this index could be the candidate, for all that this snapshot shows.
pub fn Comparison.allows(self, index: Int, candidate: Flake) -> Bool {
  color_of([candidate], @setting.pose()) == @hidden.panes[index]
}

pub table Fit | label: Str {
  unseen      | "not yet compared"
  differs     | "differs from a snapshot"
  clashes     | "matches alone, but not in an overlap"
  possible    | "matches, but so would another"
  in_doubt    | "matches, but may be 90° out"
  pinned      | "pinned down"
}

pub data Evidence { comparisons: List<Comparison>, fits: List<Fit>, hint: List<Pane> }

pub fn Evidence.of(game: Game) -> Evidence {
  // There's a comparison for each snapshot, in order, with both stacks in that snapshot's light.
  claim result.comparisons.size == game.snapshots.size
  claim every i, shot in result.comparisons {
    shot.setting == game.snapshots[i]
      and shows(shot.hidden, game.puzzle, game.answer(), shot.setting.pose())
      and shows(shot.own, game.puzzle, game.stack, shot.setting.pose())
  }

  comparisons = game.snapshots.filter_map(setting => {
    hidden = try game.snapshot_at(setting)
    some(Comparison { setting, hidden, own: game.own_look(setting.pose()) })
  })

  Evidence { comparisons, fits: fits_of(game.puzzle, game.stack, comparisons), hint: game.hint() }
}

// A visitor works on one flake at a time, so its mark has to be true whatever the others are.
pub proof fn a_mark_is_true(game: Game, flake: Int) {
  require 0 <= flake < game.stack.size
  require Evidence.of(game) returns _

  spec fit = Evidence.of(game).fits[flake]
  spec own = game.stack[flake]
  spec hidden = game.answer()[flake]
  claim if fit == :differs { own != hidden }
  claim if fit is :pinned | :in_doubt | :clashes {
    hidden == own or (hidden == own.twin() and game.puzzle.kit() == :filters_only)
  }

  marks_follow_the_lone_pane(
    game.puzzle,
    game.stack,
    game.answer(),
    Evidence.of(game).comparisons,
    flake,
  )
}

pub fn Evidence.flakes_in_doubt(self) -> List<Int> {
  List.filled_by(@fits.size, i => i).filter(i => @fits[i] == :in_doubt)
}

// Whether the hidden flake at this index has to be the visitor's own, or its twin.
pub fn Evidence.leaves_only_a_turn(self, index: Int, own: Flake) -> Bool {
  fit_alone(:filters_only, own, index, @comparisons) == :pinned
}

pub fn Evidence.is_conclusive(self) -> Bool {
  @fits.all(fit => fit == :pinned) and @comparisons.all(shot => shot.hidden == shot.own)
}

const all_flakes: List<Flake> =
  all_angles.flat_map(grain => List.filled_by(max_sheets, i => Flake { sheets: i + 1, grain }))

fn fits_of(puzzle: Puzzle, stack: [Flake], comparisons: [Comparison]) -> List<Fit> {
  alone = List.filled_by(stack.size, i => fit_alone(puzzle.kit(), stack[i], i, comparisons))
  panes = puzzle.layout().panes
  overlaps = overlaps_to_judge(panes, alone)
  clashing = overlaps.filter(i => not comparisons.all(shot => shot.agrees(i)))
  open = open_overlaps(puzzle, stack, comparisons, overlaps)
  linked = marked_across_a_loose_flake(puzzle, stack, comparisons, alone)

  List.filled_by(stack.size, flake => {
    if clashing.any(i => panes[i].flakes.has(flake)) { return :clashes }
    if open.any(i => panes[i].flakes.has(flake)) { :in_doubt } else { linked[flake] }
  })
}

fn all_overlaps(panes: [Pane]) -> List<Int> {
  List.filled_by(panes.size, i => i).filter(i => panes[i].flakes.size > 1)
}

// An overlap is judged once each of its flakes is pinned down where it lies alone.
fn overlaps_to_judge(panes: [Pane], alone: [Fit]) -> List<Int> {
  all_overlaps(panes).filter(i => panes[i].flakes.all(flake => alone[flake] == :pinned))
}

// Without the test flake, a flake that's pinned down alone may still be its twin. The veil accepts
// either, except in an overlap, where a snapshot may have missed the difference. This gives the
// overlaps in which some stack that fits the snapshots would refuse the visitor's.
fn open_overlaps(
  puzzle: Puzzle,
  stack: [Flake],
  comparisons: [Comparison],
  overlaps: [Int],
) -> List<Int> {
  if puzzle.kit() == :with_test_flake { return [] }

  panes = puzzle.layout().panes
  rivals = quarter_turns(stack, overlaps.flat_map(i => panes[i].flakes))
    .filter(rival => fits_overlaps(panes, rival, comparisons, overlaps))

  overlaps.filter(i => rivals.any(rival => differ_in(puzzle, panes[i], stack, rival)))
}

// Two flakes that are pinned down alone may be 90° out from each other, though they meet only
// through a loose one. This marks them, going by every flake that the loose one could be. Windows 1
// and 2 have at most three overlapping flakes in all, so two loose ones leave nothing to compare.
fn marked_across_a_loose_flake(
  puzzle: Puzzle,
  stack: [Flake],
  comparisons: [Comparison],
  alone: [Fit],
) -> List<Fit> {
  claim result.size == alone.size
  claim every i, fit in result {
    fit == alone[i] or (alone[i] == :pinned and fit is :in_doubt | :clashes)
  }

  if puzzle.kit() == :with_test_flake { return alone }

  panes = puzzle.layout().panes
  overlaps = all_overlaps(panes)
  overlapping = Set.of(overlaps.flat_map(i => panes[i].flakes)).keys()
  [loose] = overlapping.filter(flake => alone[flake] != :pinned) else return alone
  joined = overlapping.filter(flake => alone[flake] == :pinned)
  candidates = all_flakes.filter(other => comparisons.all(shot => shot.allows(loose, other)))

  // Turning them all makes no difference, so the first can stay as it is.
  rivals = quarter_turns(stack, joined[1..]).filter(rival => candidates.any(candidate => {
    fits_overlaps(panes, rival[..loose] + [candidate] + rival[loose + 1..], comparisons, overlaps)
  }))

  if rivals == [stack] { return alone }
  mark = if rivals.has(stack) { Fit.in_doubt } else { Fit.clashes }
  List.filled_by(alone.size, flake => if joined.has(flake) { mark } else { alone[flake] })
}

fn fits_overlaps(
  panes: [Pane],
  stack: [Flake],
  comparisons: [Comparison],
  overlaps: [Int],
) -> Bool {
  comparisons.all(shot => {
    overlaps.all(i => pane_color(stack, panes[i], shot.setting.pose()) == shot.hidden.panes[i])
  })
}

// What the snapshots say about a flake where it lies alone.
fn fit_alone(kit: Kit, own: Flake, index: Int, comparisons: [Comparison]) -> Fit {
  if comparisons.is_empty() { return :unseen }
  if not comparisons.all(shot => shot.agrees(index)) { return :differs }

  has_rival = all_flakes.any(other => {
    is_same_answer = other == own or (other == own.twin() and kit == :filters_only)
    not is_same_answer and comparisons.all(shot => shot.allows(index, other))
  })

  if has_rival { :possible } else { :pinned }
}
