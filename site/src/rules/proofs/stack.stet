// A pane's color depends on the flakes that lie there, and on no others. Together the panes speak
// for the whole stage.
part of stack

pub proof fn a_pane_shows_only_its_flakes(
  puzzle: Puzzle,
  pane: Pane,
  own: [Flake],
  a: [Flake],
  b: [Flake],
) {
  require agree_on(pane.flakes, a, b, b.size)
  claim every pose: Pose { pane_color(a, pane, pose) == pane_color(b, pane, pose) }
  claim differ_in(puzzle, pane, own, a) == differ_in(puzzle, pane, own, b)

  // Both claims hold because the light passes the same flakes.
  same_layers(pane, a, b)
}

pub proof fn likeness_carries_over(puzzle: Puzzle, a: [Flake], b: [Flake], other: [Flake]) {
  claim if are_alike(puzzle, a, b) { are_alike(puzzle, a, other) == are_alike(puzzle, b, other) }

  if are_alike(puzzle, a, b) {
    prove every pane in puzzle.layout().panes {
      differ_in(puzzle, pane, a, other) == differ_in(puzzle, pane, b, other)
    } by {
      prove not differ_in(puzzle, pane, a, b)
    }
  }
}

proof fn same_layers(pane: Pane, a: [Flake], b: [Flake]) {
  require a.size == b.size and every i in 0..a.size {
    if pane.flakes.has(i) { a[i] == b[i] }
  }

  claim layers(a, pane) == layers(b, pane)
}

pub proof fn a_lone_pane_shows_its_flake(pane: Pane, stack: [Flake], index: Int) {
  require 0 <= index < stack.size and pane.flakes == [index]
  claim layers(stack, pane) == [stack[index]]

  prove every n in 0..=stack.size {
    layers.given(stack, pane).after(n).pile == if n <= index { [] } else { [stack[index]] }
  }
}

proof fn layers_follow_the_pane(stack: [Flake], pane: Pane) {
  claim if is_pile(pane.flakes, stack.size) {
    layers(stack, pane) == pane.flakes.map(index => stack[index])
  }

  if is_pile(pane.flakes, stack.size) {
    prove every n in 0..=stack.size {
      is_gathered(layers.given(stack, pane).after(n).pile, stack, pane.flakes, n)
    }
  }
}

// The pile has the listed flakes that lie below this height.
spec fn is_gathered(pile: [Flake], stack: [Flake], flakes: [Int], height: Int) -> Bool {
  require is_pile(flakes, stack.size)

  pile.size <= flakes.size and every i, flake in flakes {
    if i < pile.size { flake < height and pile[i] == stack[flake] } else { flake >= height }
  }
}

pub proof fn panes_speak_for_the_stage(puzzle: Puzzle, a: [Flake], b: [Flake]) {
  require a.size == b.size == puzzle.flake_count()
  claim are_alike(puzzle, a, b) == look_alike_everywhere(puzzle, a, b)

  if puzzle is :ours(picture) { panes_are_the_regions(picture) }
  prove every pane in puzzle.layout().panes {
    differ_in(puzzle, pane, a, b) != look_alike_through(puzzle, pane.flakes, a, b)
  } by {
    a_pane_speaks_for_its_pile(puzzle, pane, a, b)
  }
}

pub proof fn the_test_flake_accepts_only_a_copy(puzzle: Puzzle, a: [Flake], b: [Flake]) {
  require three_snapshots_tell_flakes_apart()
  require a.size == b.size == puzzle.flake_count() and puzzle.kit() == :with_test_flake
  claim are_alike(puzzle, a, b) == (a == b)

  if are_alike(puzzle, a, b) {
    prove every i in 0..a.size { a[i] == b[i] } by {
      a_lone_pane_shows_its_flake(puzzle.layout().panes[i], a, i)
      a_lone_pane_shows_its_flake(puzzle.layout().panes[i], b, i)
      prove look_the_same_in_three_snapshots(a[i], b[i])
    }
  }
}

proof fn a_pane_speaks_for_its_pile(puzzle: Puzzle, pane: Pane, a: [Flake], b: [Flake]) {
  require is_pile(pane.flakes, a.size) and a.size == b.size
  claim differ_in(puzzle, pane, a, b) != look_alike_through(puzzle, pane.flakes, a, b)

  // Both sides pass the light through the same layers of the first stack,
  layers_follow_the_pane(a, pane)

  // and of the second.
  layers_follow_the_pane(b, pane)
}
