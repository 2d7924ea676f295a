// One visitor's attempt at one window.
import json { Json }
import ./dealing { deal }
import ./design { Design }
import ./draft { Draft }
import ./layout { Pane }
import ./optics { Flake, Pose, Setting }
import ./picture { Picture }
import ./puzzle { Puzzle }
import ./stack {
  Look, agree_on, are_alike, differ_in, likeness_carries_over, look_alike_everywhere, look_of,
  panes_speak_for_the_stage, pane_color, shows,
}

// No other file can read `hidden`, so the page can show only what the methods here give out.
pub type Game {
  pub readonly puzzle: Puzzle,
  hidden: List<Flake>,
  pub readonly stack: List<Flake>,
  pub readonly snapshots: List<Setting> = [],
  pub readonly misses: Size = 0,
  pub readonly last_miss: List<Flake>? = none,
  pub readonly is_unveiled: Bool = false,
}
  claim @hidden.size == @puzzle.flake_count() and @stack.size == @hidden.size
  claim if @last_miss is some(miss) { miss.size == @hidden.size }
  claim @snapshots.size <= @puzzle.snapshot_limit()
  claim every setting in @snapshots { @puzzle.kit().offers(setting) }
  claim if @is_unveiled { are_alike(@puzzle, @stack, @hidden) }
  // Nothing swaps the hidden stack, hands back a snapshot or a star, or takes two stars at once.
  claim every method {
    identical(@puzzle, old @puzzle)
      and @hidden == old @hidden
      and @snapshots.size >= old @snapshots.size
      and old @stars_at_stake() - 1 <= @stars_at_stake() <= old @stars_at_stake()
  }
  // Only a refused stack costs a star or counts as a miss.
  claim every method {
    if @misses != old @misses or @last_miss != old @last_miss {
      @last_miss == @stack and not are_alike(@puzzle, @stack, @hidden)
    }
  }
  // A window that's been won stays as it was won.
  claim every method {
    if old @is_unveiled { @stack == old @stack and @stars() == old @stars() }
  }

pub Game is Json { puzzle as "picture" }

pub fn Game.new(picture: Picture, seed: Int) -> Game {
  claim result.puzzle == :ours(picture) and result.hidden == deal(picture, seed)
  claim result.is_fresh()

  Game.hiding(:ours(picture), deal(picture, seed))
}

// It's veiled, with all of its snapshots and stars to come.
pub spec fn Game.is_fresh(self) -> Bool {
  not @is_unveiled and @snapshots.is_empty() and @misses == 0 and @last_miss is none
}

// A fresh game that hides just this stack.
pub fn Game.hiding(take puzzle: Puzzle, hidden: [Flake]) -> Game {
  require hidden.size == puzzle.flake_count()

  Game { puzzle, hidden, stack: List.filled_by(hidden.size, first_guess) }
}

pub type WindowId = ours(Picture) | made(Design)

// Which window this is a game of.
pub fn Game.window(self) -> WindowId {
  claim every picture: Picture { (result == :ours(picture)) == (@puzzle == :ours(picture)) }
  claim every design: Design { (result == :made(design)) == design.is_hidden_in(self) }

  match @puzzle {
    :ours(picture) => :ours(picture)
    :made(made) => :made(Design(made.plan.title, made.plan.snapshot_limit, made.plan.cuts, @hidden))
  }
}

// A made window has to be won first, or starting over would hand back its snapshots and stars.
pub fn Game.can_start_over(self) -> Bool { @puzzle is :ours(_) or @is_unveiled }

// One of our six is dealt again. A made window hides the same stack, for the next player.
pub fn Game.afresh(take self, seed: Int) -> Game {
  if @puzzle is :ours(picture) { Game(picture, seed) } else { Game.hiding(@puzzle, @hidden) }
}

// A made window's flakes, for the studio. That shows their sheets and grains, so a veiled window
// has no draft.
pub fn Game.draft(self) -> Draft? {
  claim (result is not none) == (@is_unveiled and @puzzle is :made(_))
  claim if result is some(draft) {
    @puzzle is :made(made) and draft.cuts == made.plan.cuts and draft.flakes == @hidden
  }

  if @is_unveiled and @puzzle is :made(made) { Draft.of(made.plan.cuts, @hidden) } else { none }
}

// The visitor starts with assorted flakes, so that there are colors to see as the filters turn.
const assortment = [
  Flake { sheets: 4, grain: 45 },
  Flake { sheets: 6, grain: 30 },
  Flake { sheets: 7, grain: 150 },
  Flake { sheets: 5, grain: 135 },
  Flake { sheets: 9, grain: 60 },
]

fn first_guess(place: Int) -> Flake { assortment[place % assortment.size] }

// This lets proofs in other files speak of the hidden stack. No running code can call it.
pub spec fn Game.answer(self) -> [Flake] { @hidden }

pub fn Game.snapshots_left(self) -> Int { @puzzle.snapshot_limit() - @snapshots.size }

pub fn Game.can_snap(self, setting: Setting) -> Bool {
  @snapshots_left() > 0 and @puzzle.kit().offers(setting) and not @snapshots.has(setting)
}

pub fn Game.snap(edit self, setting: Setting) {
  claim identical(self, Game { ..old self, snapshots: @snapshots })
  claim if old @can_snap(setting) {
    @snapshots == old @snapshots + [setting]
  } else {
    @snapshots == old @snapshots
  }

  // Every snapshot up to the limit can be used, on any new test that the kit offers.
  claim if old @snapshots.size < @puzzle.snapshot_limit() and @puzzle.kit().offers(setting) {
    @snapshots.has(setting)
  }

  // A second press of the button never wastes a snapshot.
  claim if old @snapshots.has(setting) { @snapshots_left() == old @snapshots_left() }

  if @can_snap(setting) { @snapshots.push(setting) }
}

// What the visitor's own stack looks like, which they may see in any light.
pub fn Game.own_look(self, pose: Pose) -> Look {
  claim shows(result, @puzzle, @stack, pose)

  look_of(@puzzle, @stack, pose)
}

// What the hidden stack looks like, if there's a snapshot of it at this setting.
pub fn Game.snapshot_at(self, setting: Setting) -> Look? {
  claim (result is none) == not @snapshots.has(setting)

  // Both stacks obey the same optics.
  claim if result is some(look) { shows(look, @puzzle, @hidden, setting.pose()) }
  claim if result is some(look) and @stack == @hidden { look == @own_look(setting.pose()) }

  // A pane whose own flakes are right has the same color in both, however wrong the rest may be.
  claim if result is some(look) {
    every i, pane in @puzzle.layout().panes {
      if every flake in pane.flakes { @stack[flake] == @hidden[flake] } {
        look.panes[i] == @own_look(setting.pose()).panes[i]
      }
    }
  }

  if @snapshots.has(setting) { look_of(@puzzle, @hidden, setting.pose()) } else { none }
}

pub fn Game.set_flake(edit self, index: Int, flake: Flake) {
  require 0 <= index < @stack.size
  claim identical(self, Game { ..old self, stack: @stack })
  claim every i, now in @stack {
    now == if i == index and not @is_unveiled { flake } else { (old @stack)[i] }
  }

  if not @is_unveiled { @stack[index] = flake }
}

// No available test could tell the visitor's stack from the latest refused one, in any region.
spec fn Game.looks_like_last_miss(self) -> Bool {
  @last_miss is some(miss) and look_alike_everywhere(@puzzle, @stack, miss)
}

// While this is true, the visitor can't try the veil.
pub fn Game.was_just_refused(self) -> Bool {
  spec would_lift = look_alike_everywhere(@puzzle, @stack, @hidden)

  // A stack that would lift the veil is never kept from trying.
  claim if would_lift { not result }
  claim if not would_lift { result == @looks_like_last_miss() }

  miss = @last_miss else return false
  proof panes_speak_for_the_stage(@puzzle, @stack, miss)
  proof likeness_carries_over(@puzzle, @stack, miss, @hidden)
  proof panes_speak_for_the_stage(@puzzle, @stack, @hidden)

  // An edited save can have a miss with no faults, which mustn't bar the way to a win.
  are_alike(@puzzle, @stack, miss) and not @faults().is_empty()
}

pub fn Game.try_to_unveil(edit self) {
  // The veil lifts just when no available test could tell the stacks apart, in any pane.
  claim @is_unveiled == every pane in @puzzle.layout().panes {
    every setting: Setting {
      if @puzzle.kit().offers(setting) {
        pane_color(@stack, pane, setting.pose()) == pane_color(@hidden, pane, setting.pose())
      }
    }
  }

  // So no difference slips between the panes, and none that can't be seen is held against a stack.
  claim @is_unveiled == look_alike_everywhere(@puzzle, @stack, @hidden)

  // A try that lifts the veil costs no star.
  claim if @is_unveiled { @misses == old @misses }

  // An exact copy is never refused, a try undoes no work, and one mistake isn't counted twice.
  claim if @stack == @hidden { @is_unveiled and @misses == old @misses }
  claim @stack == old @stack and @hidden == old @hidden and @snapshots == old @snapshots
  claim if old @was_just_refused() { @misses == old @misses }

  // A miss that looks just like the last one changes nothing, so it's free and keeps its hint.
  claim if not @is_unveiled and old @looks_like_last_miss() { identical(self, old self) }

  // Any other miss is remembered, and costs just one star, unless that's the last.
  claim if not @is_unveiled and not old @looks_like_last_miss() {
    @last_miss == @stack
      and @misses == old @misses + 1
      and @stars_at_stake() == max(1, old @stars_at_stake() - 1)
  }

  // A miss always has a hint.
  claim if not @is_unveiled { not @faults().is_empty() }

  // A try that lifts the veil wins the stars that the visitor was shown.
  claim @stars() == if @is_unveiled { old @stars_at_stake() } else { 0 }

  proof panes_speak_for_the_stage(@puzzle, @stack, @hidden)
  if are_alike(@puzzle, @stack, @hidden) {
    @is_unveiled = true
    return
  }

  prove any pane in @puzzle.layout().panes { differ_in(@puzzle, pane, @stack, @hidden) }
  if not @was_just_refused() {
    @misses += 1
    @last_miss = @stack
  }
}

// Where the latest refused stack was wrong. A wrong flake spoils all of its overlaps, so this gives
// only the shallowest panes.
pub fn Game.faults(self) -> List<Pane> {
  claim if @last_miss is none { result.is_empty() }
  claim if @last_miss is some(miss) { result.is_empty() == are_alike(@puzzle, miss, @hidden) }

  // The hint names only real panes, where a test would have shown the refused stack to be wrong.
  claim every fault in result {
    any pane in @puzzle.layout().panes { identical(pane, fault) }
  }

  claim if @last_miss is some(miss) {
    every fault in result { differ_in(@puzzle, fault, miss, @hidden) }
  }

  // It never sends a visitor to a pane whose flakes were all right.
  claim if @last_miss is some(miss) {
    every fault in result { not agree_on(fault.flakes, miss, @hidden, miss.size) }
  }

  // It names every wrong pane of the least depth, and no deeper one.
  claim if @last_miss is some(miss) {
    every pane in @puzzle.layout().panes {
      if differ_in(@puzzle, pane, miss, @hidden) {
        any fault in result {
          identical(fault, pane) or fault.flakes.size < pane.flakes.size
        }
      }
    }
  }

  claim every fault in result { fault.flakes.size == result[0].flakes.size }

  // Deeper panes aren't tried, since it takes every test in the kit to find that two piles are
  // alike.
  miss = @last_miss else return []
  panes = @puzzle.layout().panes
  first = panes.first_where(pane => differ_in(@puzzle, pane, miss, @hidden)) else return []
  panes.filter(pane => {
    pane.flakes.size == first.flakes.size and differ_in(@puzzle, pane, miss, @hidden)
  })
}

// The faults that the visitor is told of: all of the lone flakes, or else just the first overlap.
pub fn Game.hint(self) -> List<Pane> {
  claim result.is_empty() == @faults().is_empty()
  claim every named in result {
    any fault in @faults() { identical(fault, named) }
  }

  faults = @faults()
  if faults is [first, ..] and first.flakes.size > 1 { [first] } else { faults }
}

pub const max_stars = 3

pub type Stars = Int where 0 <= it <= max_stars

// Each miss costs a star, but the last one can't be lost.
pub fn Game.stars_at_stake(self) -> Stars {
  claim result == match @misses {
    0 => 3
    1 => 2
    else => 1
  }

  max(1, max_stars - @misses)
}

pub fn Game.stars(self) -> Stars {
  claim (result > 0) == @is_unveiled

  if @is_unveiled { @stars_at_stake() } else { 0 }
}
