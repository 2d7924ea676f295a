// How one of our six gets its hidden stack.
import random
import ./angle { all_angles, turned }
import ./optics { Flake }
import ./picture { Picture }

// Grains are dealt at these angles from one secret direction. None is nearly along it or across
// it, so crossed filters can always be turned to light the whole picture at once.
const slants = [30, 45, 60, 120, 135, 150]

pub fn deal(picture: Picture, seed: Int) -> List<Flake> {
  var rng = random.new(seed)
  direction = any_of(all_angles, edit rng)
  var stack = List<Flake>()
  for piece in picture.pieces() {
    sheets = any_of(piece.thicknesses, edit rng)
    stack.push(Flake { sheets, grain: turned(direction, any_of(slants, edit rng)) })
  }

  stack
}

fn any_of<T: Copy>(choices: [T], edit rng: random.Rng) -> T { choices[rng.below(choices.size)] }
