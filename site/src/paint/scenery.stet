// The ordinary colored glass that's set round each picture once it's unveiled.
import ../rules/puzzle { Puzzle }
import ../rules/shape { Point, at, polar }

// A piece of glass with lead round it, as an SVG path. With no color it's just a line of lead.
pub data Ornament { path: Text, color: Text? = none }

// The sky's rays spread from `focus`.
pub data Scenery { sky_hue: Int, focus: Point, behind: List<Ornament>, in_front: List<Ornament> }

const ink = "#0b0b10"
const ivory = "#f3ecd8"
const moss = "#2c7a45"
const dark_moss = "#17502f"

const plain_glass = Scenery { sky_hue: 225, focus: at(0, 0), behind: [], in_front: [] }

pub fn scenery_of(puzzle: Puzzle) -> Scenery {
  :ours(picture) = puzzle else return plain_glass
  match picture {
    :sailboat => sea()
    :tulip => garden()
    :fish => pond()
    :butterfly => meadow()
    :hummingbird => dusk()
    :peacock => lawn()
  }
}

fn glass(path: Str, color: Str) -> Ornament { Ornament { path, color } }
fn lead(path: Str) -> Ornament { Ornament { path } }

fn bead(center: Point, radius: F64, color: Str) -> Ornament {
  arc = "a{radius} {radius} 0 1 0"
  glass("M{center.x - radius} {center.y} {arc} {2.0 * radius} 0 {arc} {-2.0 * radius} 0", color)
}

fn wave(level: Int, start: Int, color: Str) -> Ornament {
  glass("M{start} {level} {"q17 12 34 0 ".repeat(7)} V100 H-100 Z", color)
}

fn sea() -> Scenery {
  Scenery {
    sky_hue: 232,
    focus: at(36, -40),
    behind: [
      wave(46, -110, "#0f4f66"),
      glass("M-8 40 V-92 H-3 V40 Z", "#7a5230"),
      glass("M-8 -92 L-30 -85 L-8 -79 Z", "#c5303c"),
    ],
    in_front: [wave(63, -125, "#146b80"), wave(79, -108, "#0f5a78")],
  }
}

fn garden() -> Scenery {
  Scenery {
    sky_hue: 222,
    focus: at(0, -28),
    behind: [
      glass("M-100 84 Q0 44 100 84 V100 H-100 Z", dark_moss),
      glass("M-4 8 Q-8 50 -5 100 H5 Q1 50 4 8 Z", moss),
    ],
    in_front: [lead("M-4 86 Q-22 70 -32 56 M4 78 Q24 64 34 53")],
  }
}

fn pond() -> Scenery {
  Scenery {
    sky_hue: 205,
    focus: at(30, -120),
    behind: [
      glass("M38 94 Q26 70 44 46 Q42 72 50 90 Z M52 88 Q52 56 74 38 Q62 62 64 80 Z", moss),
      glass("M-100 70 Q-40 68 0 80 T100 70 V100 H-100 Z", "#7d6334"),
      bead(at(83, -22), 4.0, "#9fd6e6"),
      bead(at(73, -39), 6.0, "#9fd6e6"),
      bead(at(58, -60), 8.0, "#9fd6e6"),
    ],
    in_front: [
      lead("M48 -28 Q34 0 48 28 M24 -22 q-10 7 0 15 q-10 7 0 14 q-10 8 0 15"),
      lead("M6 -14 q-10 7 0 14 q-10 7 0 14 M-10 -7 q-10 7 0 14"),
      bead(at(60, -6), 6.0, ivory),
      bead(at(61, -6), 2.0, ink),
    ],
  }
}

fn meadow() -> Scenery {
  spots = [-1, 1].flat_map(side => [
    bead(at(68 * side, -44), 7.0, ivory),
    bead(at(75 * side, -24), 4.5, ivory),
    bead(at(50 * side, -54), 4.5, ivory),
    bead(at(58 * side, 44), 5.5, ivory),
    bead(at(42 * side, 56), 4.0, ivory),
  ])

  feelers = lead("M-4 -62 Q-8 -80 -22 -84 M4 -62 Q8 -80 22 -84")
  Scenery {
    sky_hue: 160,
    focus: at(0, 0),
    behind: [feelers, bead(at(-22, -84), 3.5, ivory), bead(at(22, -84), 3.5, ivory)],
    in_front: spots,
  }
}

fn dusk() -> Scenery {
  Scenery {
    sky_hue: 290,
    focus: at(72, 12),
    behind: [glass("M62 46 Q58 70 40 92 L46 92 Q63 70 67 46 Z", moss)],
    in_front: [
      glass("M42 -33 Q62 -22 73 -2 Q58 -18 40 -24 Z", "#d9b25c"),
      lead("M64 50 L62 0 M64 50 L84 4 M-36 42 L-62 70"),
      bead(at(32, -34), 2.0, ink),
    ],
  }
}

fn lawn() -> Scenery {
  eyes = List.filled_by(7, i => polar(77.0, 189.0 - 33.0 * F64(i)))
  Scenery {
    sky_hue: 345,
    focus: at(0, 0),
    behind: [
      glass("M-100 76 Q0 50 100 76 V100 H-100 Z", moss),
      lead("M-7 78 V92 l-6 3 M7 78 V92 l6 3"),
    ],
    in_front: eyes.flat_map(eye => [bead(eye, 9.0, "#d9b25c"), bead(eye, 4.5, "#1b3f9e")])
      + [glass("M11 2 L25 9 L11 12 Z", "#d9b25c"), bead(at(4, 3), 1.4, ink)],
  }
}
