// How the flakes of each picture are cut and placed, lowest first.
import ./layout { Place }
import ./optics { Sheets }
import ./shape { Point, Shape, at, disc, drop, leaf, oval, polar }

// A hidden flake gets one of the thicknesses whose colors suit its part of the picture.
pub data Piece { place: Place, thicknesses: List<Sheets> }

fn piece(outline: Shape, lone_spot: Point, thicknesses: [Sheets]) -> Piece {
  Piece { place: Place { outline, lone_spot }, thicknesses }
}

pub fn sailboat() -> List<Piece> {
  sun = disc(at(36, -40), 32.0)
  mainsail = Shape.around([at(-2, -82), at(22, -54), at(42, -20), at(62, 32), at(-2, 32)])
  jib = Shape.around([at(-9, -68), at(-30, -42), at(-48, -12), at(-66, 32), at(-9, 32)])
  hull = Shape.around([at(-76, 40), at(72, 40), at(62, 57), at(48, 68), at(-40, 68), at(-60, 57)])
  [
    piece(sun, at(49, -51), [3, 6]),
    piece(mainsail, at(22, 12), [2, 7]),
    piece(jib, at(-30, 8), [5, 8, 9]),
    piece(hull, at(0, 54), [3, 6, 7]),
  ]
}

pub fn tulip() -> List<Piece> {
  [
    piece(drop(at(-50, -72), at(-14, -16), 30.0), at(-34, -32), [3, 7]),
    piece(leaf(at(0, 16), at(0, -90), 46.0), at(0, -64), [2, 3, 6]),
    piece(drop(at(50, -72), at(14, -16), 30.0), at(34, -32), [3, 7]),
    piece(leaf(at(-4, 86), at(-72, 12), 32.0), at(-38, 49), [5, 9]),
    piece(leaf(at(4, 78), at(76, 18), 30.0), at(40, 48), [5, 9]),
  ]
}

pub fn fish() -> List<Piece> {
  back_fin = Shape.around([at(-22, -14), at(-30, -68), at(-4, -65), at(20, -52), at(44, -18)])
  belly_fin = Shape.around([at(-10, 18), at(-20, 66), at(2, 61), at(20, 48), at(34, 20)])
  [
    piece(leaf(at(-28, 8), at(-82, -42), 28.0), at(-62, -23), [3, 7, 9]),
    piece(leaf(at(-28, -8), at(-82, 42), 28.0), at(-62, 23), [3, 6, 7]),
    piece(back_fin, at(-8, -49), [5, 7, 9]),
    piece(belly_fin, at(-2, 48), [5, 7, 8]),
    piece(leaf(at(-54, 0), at(86, 0), 72.0), at(20, 0), [3, 6]),
  ]
}

pub fn butterfly() -> List<Piece> {
  [
    piece(drop(at(0, 16), at(-50, -28), 36.0), at(-54, -34), [3, 5, 7, 8]),
    piece(drop(at(0, 16), at(50, -28), 36.0), at(54, -34), [3, 5, 7, 8]),
    piece(drop(at(0, -16), at(-40, 34), 32.0), at(-42, 42), [4, 6, 7, 9]),
    piece(drop(at(0, -16), at(40, 34), 32.0), at(42, 42), [4, 6, 7, 9]),
    piece(oval(at(0, -44), at(0, 62), 22.0), at(0, -27), [1, 2, 3]),
    piece(disc(at(0, -51), 12.0), at(0, -53), [2, 3, 6]),
  ]
}

pub fn hummingbird() -> List<Piece> {
  tail = Shape.around([at(-18, 20), at(-74, 54), at(-62, 70), at(-42, 82)])
  flower = drop(at(64, 50), at(72, 12), 18.0)
  [
    piece(leaf(at(0, 2), at(-24, -90), 34.0), at(-15, -58), [4, 5, 8]),
    piece(leaf(at(6, 6), at(-76, -56), 38.0), at(-48, -34), [1, 5, 7, 8]),
    piece(tail, at(-52, 61), [4, 7, 8]),
    piece(leaf(at(-38, 48), at(28, -32), 44.0), at(-6, 21), [5, 6, 9]),
    piece(disc(at(25, -31), 18.0), at(30, -40), [3, 7, 9]),
    piece(flower, at(71, 15), [2, 3, 6, 7]),
    piece(leaf(at(54, 72), at(4, 66), 24.0), at(29, 69), [5, 9]),
  ]
}

pub fn peacock() -> List<Piece> {
  feathers = List.filled_by(7, i => {
    degrees = 189.0 - 33.0 * F64(i)
    feather = drop(polar(20.0, degrees), polar(68.0, degrees), 27.0)
    piece(feather, polar(78.0, degrees), if i % 2 == 0 { [5, 6, 9] } else { [3, 4, 7, 8] })
  })

  body = piece(drop(at(-3, 12), at(0, 58), 23.0), at(0, 58), [4, 5, 8])
  head = piece(disc(at(0, 7), 13.0), at(0, 2), [1, 5, 8])
  feathers + [body, head]
}
