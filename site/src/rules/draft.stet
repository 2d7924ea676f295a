// The window that's being made in the studio.
import json { Json }
import ./cut { Coordinate, Cut, stride }
import ./optics { Flake }

pub const least_flakes = 2
pub const most_flakes = 9

// Each flake has the cut at its own index, lowest first.
pub type Draft { pub readonly cuts: List<Cut>, pub readonly flakes: List<Flake> }
  claim least_flakes <= @cuts.size <= most_flakes and @flakes.size == @cuts.size
  claim every cut in @cuts { cut.is_on_stage() }

pub Draft is Json

const first_cuts: List<Cut> = [
  Cut { form: :disc, scale: :medium, x: -25 },
  Cut { form: :disc, scale: :medium, x: 25 },
]

pub fn Draft.new() -> Draft {
  Draft.of(first_cuts, [Flake { sheets: 4, grain: 45 }, Flake { sheets: 3, grain: 45 }])
    else panic("both discs are on the stage")
}

pub fn Draft.of(cuts: [Cut], flakes: [Flake]) -> Draft? {
  if not can_be_drafted(cuts) or flakes.size != cuts.size { return none }
  Draft { cuts, flakes }
}

pub fn can_be_drafted(cuts: [Cut]) -> Bool {
  least_flakes <= cuts.size <= most_flakes and cuts.all(cut => cut.is_on_stage())
}

pub fn Draft.can_add(self) -> Bool { @cuts.size < most_flakes }
pub fn Draft.can_remove(self) -> Bool { @cuts.size > least_flakes }

// Small discs here are all on the stage, and clear of each other.
const landings: List<(Coordinate, Coordinate)> = [
  (0, -65), (0, 65), (50, -45), (-50, -45), (50, 45), (-50, 45), (70, 0), (-70, 0), (0, 0),
]

// The new flake is a small disc, as far from the others as the landings allow.
pub fn Draft.add(edit self) {
  claim @cuts[..old @cuts.size] == old @cuts and @flakes[..old @flakes.size] == old @flakes
  claim @cuts.size == min(old @cuts.size + 1, 9)

  if not @can_add() { return }
  (x, y) = landings.max_by(((x, y)) => {
    @cuts.map(other => (other.x - x).pow(2) + (other.y - y).pow(2)).min() else 0
  }) else panic("there are always landings")

  cut = Cut { form: :disc, scale: :small, x, y }
  if not cut.is_on_stage() { panic("every landing is on the stage") }
  @cuts.push(cut)
  @flakes.push(Flake { sheets: 5, grain: 45 })
}

// Another tab may have removed a flake, so these ignore an index that's past the end.
pub fn Draft.remove(edit self, index: Size) {
  claim if old @can_remove() and index < old @cuts.size {
    @cuts == (old @cuts)[..index] + (old @cuts)[index + 1..]
      and @flakes == (old @flakes)[..index] + (old @flakes)[index + 1..]
  } else {
    self == old self
  }

  if not @can_remove() or index >= @cuts.size { return }
  _ = @cuts.remove(index)
  _ = @flakes.remove(index)
}

pub fn Draft.set_flake(edit self, index: Size, flake: Flake) {
  claim @cuts == old @cuts
  claim every i, now in @flakes {
    now == if i == index { flake } else { (old @flakes)[i] }
  }

  if index < @flakes.size { @flakes[index] = flake }
}

// No change to an outline touches a grain, and none takes a flake off the stage.
pub fn Draft.set_cut(edit self, index: Size, cut: Cut) {
  claim @flakes == old @flakes
  claim every i, now in @cuts {
    now == if i == index and cut.is_on_stage() { cut } else { (old @cuts)[i] }
  }

  if index < @cuts.size and cut.is_on_stage() { @cuts[index] = cut }
}

// Moves a flake by so many strides, if it has room.
pub fn Draft.step(edit self, index: Size, across: i8, down: i8) {
  cut = @cuts.get(index) else return
  x = Coordinate.of(cut.x + stride * Int(across)) else return
  y = Coordinate.of(cut.y + stride * Int(down)) else return
  @set_cut(index, Cut { ..cut, x, y })
}
