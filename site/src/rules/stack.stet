// A stack has one Flake for each place of a window. Hidden stacks and visitors' are the same type.
import ./angle { Angle, all_angles, turned }
import ./color { Color }
import ./kit { look_the_same_in_three_snapshots, three_snapshots_tell_flakes_apart }
import ./layout { Layout, Pane, is_pile }
import ./optics { Flake, Pose, Setting, color_of }
import ./picture { panes_are_the_regions }
import ./puzzle { Puzzle }

part proofs/stack

// The color of a stack where just these flakes lie, with the light passing them in this order.
pub spec fn color_through(stack: [Flake], flakes: [Int], pose: Pose) -> Color {
  require is_pile(flakes, stack.size)

  color_of(flakes.map(index => stack[index]), pose)
}

fn layers(stack: [Flake], pane: Pane) -> List<Flake> {
  var pile = List<Flake>()
  for index, flake in stack {
    if pane.flakes.has(index) { pile.push(flake) }
  }

  pile
}

pub fn pane_color(stack: [Flake], pane: Pane, pose: Pose) -> Color {
  claim if is_pile(pane.flakes, stack.size) { result == color_through(stack, pane.flakes, pose) }

  proof layers_follow_the_pane(stack, pane)
  color_of(layers(stack, pane), pose)
}

// A whole stack in one light: the empty stage, and each pane in its layout's order.
pub data Look { background: Color, panes: List<Color> }

// Each pane's color comes from all of its own flakes, lowest first, and from no others.
pub spec fn shows(look: Look, puzzle: Puzzle, stack: [Flake], pose: Pose) -> Bool {
  stack.size == puzzle.flake_count()
    and look.background == color_of([], pose)
    and look.panes.size == puzzle.layout().panes.size
    and every i, pane in puzzle.layout().panes {
      look.panes[i] == color_through(stack, pane.flakes, pose)
    }
}

pub fn look_of(puzzle: Puzzle, stack: [Flake], pose: Pose) -> Look {
  claim if stack.size == puzzle.flake_count() { shows(result, puzzle, stack, pose) }

  Look.of(puzzle.layout(), stack, pose)
}

pub fn Look.of(layout: Layout, stack: [Flake], pose: Pose) -> Look {
  panes = layout.panes.map(pane => pane_color(stack, pane, pose))
  Look { background: color_of([], pose), panes }
}

// No test in the window's kit shows a difference, wherever flakes lie. This goes by the survey's
// regions, and so doesn't depend on how panes are found or colored. A made window isn't surveyed,
// but its overlaps can't matter, since it accepts only an exact copy.
pub spec fn look_alike_everywhere(puzzle: Puzzle, a: [Flake], b: [Flake]) -> Bool {
  match puzzle {
    :ours(picture) => every region in picture.regions() {
      look_alike_through(puzzle, region.flakes, a, b)
    }
    :made(_) => every pane in puzzle.layout().panes {
      look_alike_through(puzzle, pane.flakes, a, b)
    }
  }
}

spec fn look_alike_through(puzzle: Puzzle, flakes: [Int], a: [Flake], b: [Flake]) -> Bool {
  is_pile(flakes, a.size) and a.size == b.size and every setting: Setting {
    if puzzle.kit().offers(setting) {
      color_through(a, flakes, setting.pose()) == color_through(b, flakes, setting.pose())
    }
  }
}

pub fn are_alike(puzzle: Puzzle, a: [Flake], b: [Flake]) -> Bool {
  puzzle.layout().panes.all(pane => puzzle.kit().sees_alike(layers(a, pane), layers(b, pane)))
}

pub fn differ_in(puzzle: Puzzle, pane: Pane, a: [Flake], b: [Flake]) -> Bool {
  claim result == any setting: Setting {
    puzzle.kit().offers(setting)
      and pane_color(a, pane, setting.pose()) != pane_color(b, pane, setting.pose())
  }

  // A pane is never wrong if its flakes are all right.
  claim if agree_on(pane.flakes, a, b, b.size) { not result } by { same_layers(pane, a, b) }

  not puzzle.kit().sees_alike(layers(a, pane), layers(b, pane))
}

pub spec fn is_turned_from(other: [Flake], stack: [Flake]) -> Bool {
  other.size == stack.size
    and every i, flake in stack { other[i] == flake or other[i] == flake.twin() }
}

// Stack a has `size` flakes, and those of them that are listed are the same as in b.
pub spec fn agree_on(flakes: [Int], a: [Flake], b: [Flake], size: Int) -> Bool {
  a.size == size <= b.size and every i in 0..size {
    if flakes.has(i) { a[i] == b[i] }
  }
}

// Every stack that comes of turning some, all or none of these flakes by 90°.
pub fn quarter_turns(stack: [Flake], flakes: [Int]) -> List<List<Flake>> {
  claim every other: List<Flake> {
    if is_turned_from(other, stack) {
      any found in result { agree_on(flakes, found, other, stack.size) }
    }
  }

  var stacks: List<List<Flake>> = [[]]
  for index, flake in stack {
    invariant every other: List<Flake> {
      if is_turned_from(other, stack) {
        any found in stacks { agree_on(flakes, found, other, index) }
      }
    }

    turns = if flakes.has(index) { stacks.map(below => below + [flake.twin()]) } else { [] }
    stacks = stacks.map(below => below + [flake]) + turns
  }

  stacks
}

// The crossed filters that show a stack best, by lighting its dimmest flakes most.
pub fn brightest_setting(stack: [Flake]) -> Setting {
  best = all_angles.max_by(bottom => stack.map(flake => degrees_from_dark(flake, bottom)).sorted())
  bottom = best else panic("there are always angles")
  Setting { bottom, top: turned(bottom, 90) }
}

fn degrees_from_dark(flake: Flake, bottom: Angle) -> Int {
  past = (flake.grain - bottom).floor_mod(90)
  min(past, 90 - past)
}
