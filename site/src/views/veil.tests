import ../helpers { stack_of }
import ../rules/game { built, quarter_turned }
import ../rules/optics { Flake }
import ../rules/picture { Picture }

fn hint(picture: Picture, hidden: [Flake], own: [Flake]) -> Text? {
  var game = built(picture, hidden, own)
  game.try_to_unveil()
  refusal(game.hint())
}

type Slip = right | quarter_turn | other(Flake)

test "a hint names just the flakes that are wrong alone, if there are any" (
  picture: Picture,
  flakes: [Flake; 9],
  slips: [Slip; 9],
) {
  hidden = flakes[..picture.flake_count()]
  own = List.filled_by(hidden.size, i => match slips[i] {
    :right => hidden[i]
    :quarter_turn => hidden[i].twin()
    :other(flake) => flake
  })

  // This goes by the placard's rule, and uses none of the optics.
  period = if picture.number() < 3 { 90 } else { 180 }
  wrong = List.filled_by(own.size, i => i).filter(i => {
    own[i].sheets != hidden[i].sheets or (own[i].grain - hidden[i].grain) % period != 0
  })

  words = hint(picture, hidden, own)
  if wrong.is_empty() {
    expect (words else "overlap.").ends_with("overlap.")
  } else {
    expect words == "Look again at {letters(wrong)}."
  }
}

test "with several overlaps wrong, a hint names one of them, and doesn't run them together" {
  hidden = stack_of([(3, 30), (6, 60), (7, 135), (5, 45), (9, 120)])
  (turned, pair) = each((0, "A and B"), (1, "A and B"), (2, "B and C"))
  expect hint(:tulip, hidden, quarter_turned(hidden, [turned]))
    == "Look again at where {pair} overlap."
}

test "a stack that's accepted gets no hint" {
  hidden = stack_of([(3, 30), (6, 60), (7, 135), (5, 45), (9, 120)])
  expect hint(:tulip, hidden, quarter_turned(hidden, [0, 1, 2, 4])) is none
}
