// What a museum guide would suggest next, going only by the snapshots and the latest hint.
import ./color { black }
import ./evidence {
  Evidence, conclusive_evidence_is_right, three_snapshots_pin_a_match, right_but_for_a_turn,
}
import ./game { Game }
import ./kit { three_snapshots, three_snapshots_tell_flakes_apart, twins_look_alike }
import ./optics { Setting }
import ./rings { is_crossed, is_test_flake_idle }
import ./stack { are_alike, brightest_setting, differ_in }

// A snapshot is given by its index.
pub type Advice =
  | take_first_snapshot
  | line_up(flake: Int, snapshot: Int)
  | follow_test_flake(flake: Int, snapshot: Int)
  | match_color(flake: Int, snapshot: Int)
  | move_on(flake: Int)
  | mend_overlap(flakes: List<Int>)
  | mend_loose(flakes: List<Int>, loose: List<Int>)
  | use_test_flake(flake: Int)
  | look_again(flake: Int)
  | light_overlap(flakes: List<Int>, setting: Setting)
  | guess(flake: Int)
  | guess_overlap(flakes: List<Int>)
  | guess_again
  | unveil

pub fn advise(game: Game, evidence: Evidence, chosen: Int) -> Advice {
  if evidence.comparisons.is_empty() { return :take_first_snapshot }
  if advise_on_flake(evidence, chosen) is some(advice) { return advice }
  if evidence.fits.find(:differs) is some(flake) { return :move_on(flake) }

  open_flake = evidence.fits.find(:possible)
  if open_flake is some(flake) and game.snapshots_left() > 0 {
    return if needs_test_flake(game, evidence, flake) {
      :use_test_flake(flake)
    } else {
      :look_again(flake)
    }
  }

  for index, pane in game.puzzle.layout().panes {
    if not evidence.comparisons.all(shot => shot.agrees(index)) {
      loose = pane.flakes.filter(flake => evidence.fits[flake] != :pinned)
      needs_a_turn = loose.all(flake => evidence.leaves_only_a_turn(flake, game.stack[flake]))
      return if loose == pane.flakes and needs_a_turn {
        :mend_overlap(loose)
      } else {
        :mend_loose(pane.flakes, loose)
      }
    }
  }

  doubted = evidence.flakes_in_doubt()
  if not doubted.is_empty() and game.snapshots_left() > 0 {
    return :light_overlap(doubted, brightest_setting(doubted.map(flake => game.stack[flake])))
  }

  if keeps_a_fault(game, evidence) { return :guess_again }
  if open_flake is some(flake) { return :guess(flake) }
  if evidence.is_conclusive() { :unveil } else { :guess_overlap(doubted) }
}

// Of the snapshots that the flake fails to match, this picks the one that's easiest to read.
fn advise_on_flake(evidence: Evidence, flake: Int) -> Advice? {
  shots = evidence.comparisons
  missed = List.filled_by(shots.size, i => i).filter(i => not shots[i].agrees(flake))
  plain =
    missed.filter(i => shots[i].setting.test_flake is none or is_test_flake_idle(shots[i].setting))
  dark = plain.filter(i => is_crossed(shots[i].setting) and shots[i].hidden.panes[flake] == black)
  if dark.first() is some(snapshot) { return :line_up(flake, snapshot) }
  if plain.first() is some(snapshot) { return :match_color(flake, snapshot) }
  :follow_test_flake(flake, try missed.first())
}

fn needs_test_flake(game: Game, evidence: Evidence, flake: Int) -> Bool {
  game.puzzle.kit() == :with_test_flake
    and evidence.comparisons.all(shot => shot.allows(flake, game.stack[flake].twin()))
}

fn keeps_a_fault(game: Game, evidence: Evidence) -> Bool {
  miss = game.last_miss else return false
  evidence.hint.any(pane => not differ_in(game.puzzle, pane, game.stack, miss))
}

// Games that look the same to the visitor get the same marks, advice and button, whatever they
// hide.
pub proof fn nothing_hidden_is_given_away(a: Game, b: Game, chosen: Int) {
  require identical(a.puzzle, b.puzzle) and a.stack == b.stack and a.last_miss == b.last_miss
  require a.snapshots == b.snapshots and identical(a.hint(), b.hint())
  require every setting in a.snapshots { a.snapshot_at(setting) == b.snapshot_at(setting) }
  require Evidence.of(a) returns _ and Evidence.of(b) returns _
  claim identical(Evidence.of(a), Evidence.of(b))
  claim a.was_just_refused() == b.was_just_refused()
  claim if advise(a, Evidence.of(a), chosen) returns advice {
    advise(b, Evidence.of(b), chosen) == advice
  }

  prove identical(Evidence.of(a).comparisons, Evidence.of(b).comparisons)
}

// A visitor who's sent to the veil, by the guide or by its lit button, lifts it and loses no star.
pub proof fn a_sure_try_lifts_the_veil(game: Game, chosen: Int) {
  require twins_look_alike()
  require Evidence.of(game) returns _

  spec evidence = Evidence.of(game)
  claim if advise(game, evidence, chosen) returns :unveil { evidence.is_conclusive() }
  claim if would_lift(game) returns lifts { lifts or not evidence.is_conclusive() }

  if evidence.is_conclusive() { conclusive_evidence_is_right(game) }
}

// Whatever a made window hides, its snapshots are enough to win without guessing.
pub proof fn a_made_window_has_three_snapshots(game: Game) {
  require game.puzzle is :made(_)
  claim three_snapshots.size <= game.puzzle.snapshot_limit()
  claim every setting in three_snapshots { game.puzzle.kit().offers(setting) }
}

pub proof fn three_snapshots_are_enough(game: Game, chosen: Int) {
  require three_snapshots_tell_flakes_apart()
  require game.puzzle is :made(_) and 0 <= chosen < game.stack.size
  require every setting in three_snapshots { game.snapshots.has(setting) }
  require Evidence.of(game) returns _
  require every shot in Evidence.of(game).comparisons { shot.hidden == shot.own }
  claim game.stack == game.answer()
  claim if advise(game, Evidence.of(game), chosen) returns advice { advice == :unveil }

  three_snapshots_pin_a_match(game)
  conclusive_evidence_says_unveil(game, Evidence.of(game), chosen)
}

proof fn conclusive_evidence_says_unveil(game: Game, evidence: Evidence, chosen: Int) {
  require evidence.is_conclusive() and not evidence.comparisons.is_empty()
  require not keeps_a_fault(game, evidence)
  claim if advise(game, evidence, chosen) returns advice { advice == :unveil }
}

// A try is sure to miss while any pane that the hint named looks just as it did when it was
// refused.
pub proof fn no_try_is_suggested_against_the_hint(game: Game, chosen: Int) {
  require Evidence.of(game) returns _
  claim if advise(game, Evidence.of(game), chosen) returns advice {
    if advice is :guess(_) | :guess_overlap(_) | :unveil and game.last_miss is some(miss) {
      every pane in game.hint() { differ_in(game.puzzle, pane, game.stack, miss) }
    }
  }

  // So the guide never points to a button that's disabled.
  claim if advise(game, Evidence.of(game), chosen) returns advice {
    if advice is :guess(_) | :guess_overlap(_) | :unveil { not game.was_just_refused() }
  }
}

// Nor is a visitor talked out of a try that would have won.
pub proof fn a_right_stack_is_not_sent_back(game: Game, chosen: Int) {
  require Evidence.of(game) returns _
  claim if advise(game, Evidence.of(game), chosen) returns :guess_again {
    not are_alike(game.puzzle, game.stack, game.answer())
  }

  if game.last_miss is some(miss)
      and game.hint().first_where(pane => not differ_in(game.puzzle, pane, game.stack, miss))
        is some(kept) {
    prove differ_in(game.puzzle, kept, miss, game.answer())
    prove differ_in(game.puzzle, kept, game.stack, game.answer())
    prove any pane in game.puzzle.layout().panes { identical(pane, kept) }
    prove not are_alike(game.puzzle, game.stack, game.answer())
  }
}

// The guide asks for quarter turns in an overlap only if nothing else is wrong with its flakes.
pub proof fn only_a_turn_is_left(game: Game, chosen: Int, flake: Int) {
  require 0 <= flake < game.stack.size
  require Evidence.of(game) returns _

  spec own = game.stack[flake]
  spec hidden = game.answer()[flake]
  claim if advise(game, Evidence.of(game), chosen) returns :mend_overlap(flakes) {
    if flakes.has(flake) { hidden == own or hidden == own.twin() }
  }

  if Evidence.of(game).leaves_only_a_turn(flake, own) { right_but_for_a_turn(game, flake) }
}

// The flakes that the guide's words ask the visitor to change.
spec fn asks_to_change(advice: Advice, flake: Int) -> Bool {
  match advice {
    :line_up(named, _) | :follow_test_flake(named, _) | :match_color(named, _) | :move_on(named) =>
      named == flake
    :mend_overlap(named) | :mend_loose(_, named) => named.has(flake)
    else => false
  }
}

pub proof fn a_checked_flake_is_left_alone(game: Game, chosen: Int, flake: Int) {
  require 0 <= flake < game.stack.size
  require Evidence.of(game) returns _

  spec evidence = Evidence.of(game)
  claim if advise(game, evidence, chosen) returns advice {
    if asks_to_change(advice, flake) { evidence.fits[flake] != :pinned }
  }
}

fn would_lift(game: Game) -> Bool {
  var tried = copy game
  tried.try_to_unveil()
  tried.is_unveiled and tried.misses == game.misses
}
