// A whole made window, with its hidden stack. This is what tells one made window from another.
import bytes { Bytes }
import json { Json }
import ./cut { Cut }
import ./draft { Draft }
import ./game { Game }
import ./optics { Flake }
import ./puzzle { Made, Plan, SnapshotLimit }

// No other file can read `flakes`, except by playing the game or decoding a save or a link.
pub type Design { plan: Plan, flakes: List<Flake> }

// A link has its bytes, so a change here mustn't break the links that have been sent.
pub Design is Json, Bytes

pub fn Design.new(
  title: Str,
  snapshot_limit: SnapshotLimit,
  cuts: [Cut],
  flakes: [Flake],
) -> Design {
  Design { plan: Plan { title, snapshot_limit, cuts }, flakes }
}

// The game has just this title, this many snapshots, these outlines and this hidden stack.
pub spec fn Design.is_hidden_in(self, game: Game) -> Bool {
  game.puzzle is :made(made) and made.plan == @plan and game.answer() == @flakes
}

// The draft has just these outlines, sheets and grains, in this order.
pub spec fn Design.is_drafted_in(self, draft: Draft) -> Bool {
  draft.cuts == @plan.cuts and draft.flakes == @flakes
}

// It's none if the studio couldn't have hidden this.
pub fn Design.game(self) -> Game? {
  claim (result is none) == (@flakes.size != @plan.cuts.size or Made.of(@plan) is none)
  claim if result is some(game) { @is_hidden_in(game) and game.is_fresh() }

  if @flakes.size != @plan.cuts.size { return none }
  Game.hiding(:made(try Made.of(@plan)), @flakes)
}
