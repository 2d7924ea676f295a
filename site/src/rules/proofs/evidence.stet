// Why conclusive evidence is right. Each hidden flake is the visitor's or its twin, so one of the
// rivals that were tried has the hidden stack's overlaps.
part of evidence

import ../stack {
  a_lone_pane_shows_its_flake, a_pane_shows_only_its_flakes, agree_on, are_alike, is_turned_from,
}

spec fn fits_snapshots(puzzle: Puzzle, hidden: [Flake], comparisons: [Comparison]) -> Bool {
  every shot in comparisons {
    shot.hidden.panes.size == puzzle.layout().panes.size
      and every i, pane in puzzle.layout().panes {
        shot.hidden.panes[i] == pane_color(hidden, pane, shot.setting.pose())
      }
  }
}

pub proof fn conclusive_evidence_is_right(game: Game) {
  require Evidence.of(game) returns _

  spec evidence = Evidence.of(game)

  require evidence.is_conclusive()
  require kit.twins_look_alike()

  claim are_alike(game.puzzle, game.stack, game.answer())

  every_fitting_stack_accepts(game.puzzle, game.stack, game.answer(), evidence.comparisons)
}

proof fn every_fitting_stack_accepts(
  puzzle: Puzzle,
  own: [Flake],
  hidden: List<Flake>,
  comparisons: [Comparison],
) {
  require kit.twins_look_alike()
  require own.size == hidden.size == puzzle.flake_count()
  require fits_snapshots(puzzle, hidden, comparisons)
  require every fit in fits_of(puzzle, own, comparisons) { fit == :pinned }
  claim are_alike(puzzle, own, hidden)

  panes = puzzle.layout().panes
  fits = fits_of(puzzle, own, comparisons)
  alone = List.filled_by(own.size, i => fit_alone(puzzle.kit(), own[i], i, comparisons))
  prove every i in 0..own.size { fits[i] == :pinned and alone[i] == :pinned }
  prove every i in 0..own.size {
    hidden[i] == own[i] or (hidden[i] == own[i].twin() and puzzle.kit() == :filters_only)
  } by {
    prove alone[i] == :pinned
    pinned_alone(puzzle, puzzle.kit(), own[i], hidden, i, comparisons)
  }

  if puzzle.kit() == :with_test_flake {
    prove hidden == own
  } else {
    prove every i in 0..own.size { not differ_in(puzzle, panes[i], own, hidden) } by {
      a_lone_pane_shows_its_flake(panes[i], own, i)
      a_lone_pane_shows_its_flake(panes[i], hidden, i)
    }

    overlaps = overlaps_to_judge(panes, alone)
    prove every i in own.size..panes.size { overlaps.has(i) }
    open = open_overlaps(puzzle, own, comparisons, overlaps)
    if open.first() is some(i) { prove fits[panes[i].flakes[0]] != :pinned }
    no_open_overlaps(puzzle, own, hidden, comparisons, overlaps)
    prove every i in 0..panes.size { not differ_in(puzzle, panes[i], own, hidden) }
  }
}

proof fn marks_follow_the_lone_pane(
  puzzle: Puzzle,
  own: [Flake],
  hidden: [Flake],
  comparisons: [Comparison],
  flake: Int,
) {
  require own.size == hidden.size == puzzle.flake_count() and 0 <= flake < own.size
  require fits_snapshots(puzzle, hidden, comparisons)
  require every shot in comparisons { shows(shot.own, puzzle, own, shot.setting.pose()) }
  require fits_of(puzzle, own, comparisons) returns _

  spec fit = fits_of(puzzle, own, comparisons)[flake]
  claim if fit == :differs { own[flake] != hidden[flake] }
  claim if fit is :pinned | :in_doubt | :clashes {
    hidden[flake] == own[flake]
      or (hidden[flake] == own[flake].twin() and puzzle.kit() == :filters_only)
  }

  alone = fit_alone(puzzle.kit(), own[flake], flake, comparisons)
  prove fit == alone or (alone == :pinned and fit is :in_doubt | :clashes)
  if alone == :pinned {
    pinned_alone(puzzle, puzzle.kit(), own[flake], hidden, flake, comparisons)
  }
}

pub proof fn right_but_for_a_turn(game: Game, flake: Int) {
  require 0 <= flake < game.stack.size
  require Evidence.of(game) returns _

  spec own = game.stack[flake]

  require Evidence.of(game).leaves_only_a_turn(flake, own)

  claim game.answer()[flake] == own or game.answer()[flake] == own.twin()

  pinned_alone(game.puzzle, :filters_only, own, game.answer(), flake, Evidence.of(game).comparisons)
}

pub proof fn three_snapshots_pin_a_match(game: Game) {
  require kit.three_snapshots_tell_flakes_apart()
  require game.puzzle.kit() == :with_test_flake
  require every setting in kit.three_snapshots { game.snapshots.has(setting) }
  require Evidence.of(game) returns _

  spec comparisons = Evidence.of(game).comparisons

  require every shot in comparisons { shot.hidden == shot.own }

  claim game.stack == game.answer() and Evidence.of(game).is_conclusive()

  prove every setting in kit.three_snapshots {
    any shot in comparisons { shot.setting == setting }
  } by {
    if game.snapshots.find(setting) is some(i) { prove comparisons[i].setting == setting }
  }

  prove every i in 0..game.stack.size {
    game.stack[i] == game.answer()[i] and Evidence.of(game).fits[i] == :pinned
  } by {
    a_match_is_pinned(game.puzzle, game.stack, game.answer(), comparisons, i)
  }
}

proof fn a_match_is_pinned(
  puzzle: Puzzle,
  own: [Flake],
  hidden: [Flake],
  comparisons: [Comparison],
  flake: Int,
) {
  require kit.three_snapshots_tell_flakes_apart()
  require puzzle.kit() == :with_test_flake and has_three_snapshots(comparisons)
  require own.size == hidden.size == puzzle.flake_count() and 0 <= flake < own.size
  require fits_snapshots(puzzle, hidden, comparisons) and fits_snapshots(puzzle, own, comparisons)
  require every shot in comparisons { shot.hidden == shot.own }
  require fits_of(puzzle, own, comparisons) returns _
  claim own[flake] == hidden[flake]
  claim fits_of(puzzle, own, comparisons)[flake] == :pinned

  a_lone_pane_shows_its_flake(puzzle.layout().panes[flake], own, flake)
  a_lone_pane_shows_its_flake(puzzle.layout().panes[flake], hidden, flake)
  prove every shot in comparisons {
    flake < shot.hidden.panes.size and shot.allows(flake, own[flake])
  }

  prove every shot in comparisons { shot.agrees(flake) }
  prove not comparisons.is_empty()
  prove every other: Flake {
    other == own[flake] or not comparisons.all(shot => shot.allows(flake, other))
  } by {
    only_one_flake_fits(own[flake], other, flake, comparisons)
  }

  prove comparisons.all(shot => shot.allows(flake, hidden[flake]))
  fit = fits_of(puzzle, own, comparisons)[flake]
  alone = fit_alone(puzzle.kit(), own[flake], flake, comparisons)
  prove fit == alone or fit is :in_doubt | :clashes
  prove fit != :in_doubt
  prove fit != :clashes
  prove alone == :pinned
}

spec fn has_three_snapshots(comparisons: [Comparison]) -> Bool {
  every setting in kit.three_snapshots {
    any shot in comparisons { shot.setting == setting }
  }
}

proof fn only_one_flake_fits(own: Flake, other: Flake, index: Int, comparisons: [Comparison]) {
  require kit.three_snapshots_tell_flakes_apart()
  require has_three_snapshots(comparisons)
  require every shot in comparisons {
    0 <= index < shot.hidden.panes.size and shot.allows(index, own)
  }

  claim if every shot in comparisons { shot.allows(index, other) } { other == own }
}

proof fn pinned_alone(
  puzzle: Puzzle,
  kit: Kit,
  own: Flake,
  hidden: [Flake],
  index: Int,
  comparisons: [Comparison],
) {
  require 0 <= index < hidden.size == puzzle.flake_count()
  require fits_snapshots(puzzle, hidden, comparisons)
  require fit_alone(kit, own, index, comparisons) == :pinned
  claim hidden[index] == own or (hidden[index] == own.twin() and kit == :filters_only)

  a_lone_pane_shows_its_flake(puzzle.layout().panes[index], hidden, index)
  is_listed(hidden[index])
}

proof fn no_open_overlaps(
  puzzle: Puzzle,
  own: [Flake],
  hidden: List<Flake>,
  comparisons: [Comparison],
  overlaps: [Int],
) {
  spec panes = puzzle.layout().panes

  require puzzle.kit() == :filters_only and is_turned_from(hidden, own)
  require fits_snapshots(puzzle, hidden, comparisons)
  require every i in overlaps { 0 <= i < panes.size }
  require open_overlaps(puzzle, own, comparisons, overlaps).is_empty()

  claim every i in overlaps { not differ_in(puzzle, panes[i], own, hidden) }

  flakes = overlaps.flat_map(i => panes[i].flakes)
  if quarter_turns(own, flakes).first_where(rival => agree_on(flakes, rival, hidden, own.size))
      is some(rival) {
    prove every i in overlaps {
      differ_in(puzzle, panes[i], own, rival) == differ_in(puzzle, panes[i], own, hidden)
        and every shot in comparisons {
          pane_color(rival, panes[i], shot.setting.pose()) == shot.hidden.panes[i]
        }
    } by {
      // The rival matches the hidden stack in every overlap, and so in this one.
      prove every flake in panes[i].flakes { flakes.has(flake) }

      // The lemma asks for it in this form.
      prove agree_on(panes[i].flakes, rival, hidden, hidden.size)
      a_pane_shows_only_its_flakes(puzzle, panes[i], own, rival, hidden)
    }
  }
}

proof fn is_listed(flake: Flake) {
  claim all_flakes.has(flake)

  prove all_flakes[flake.grain / 15 * max_sheets + flake.sheets - 1] == flake
}
