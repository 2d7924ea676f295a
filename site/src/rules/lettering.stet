// Where each flake's letter goes on the stage.
import ./picture { Picture }
import ./puzzle { Puzzle }
import ./shape { Point, at }

// Letters don't shrink with the stage, so on a phone one reaches nearly this far from its middle.
const letter_reach = 12.0

// A letter would hide over half of these flakes, so it straddles an edge that has nothing beyond.
table spot_at_edge(picture: Picture, flake: Int) -> Point? {
  :butterfly   | 5 => at(0, -65)
  :hummingbird | 6 => at(30, 58)
  :peacock     | 8 => at(0, -8)
  _            | _ => none
}

pub fn letter_spots(puzzle: Puzzle) -> List<Point> {
  places = puzzle.layout().places
  :ours(picture) = puzzle else return places.map(place => place.bare_spot)
  List.filled_by(places.size, flake => spot_at_edge(picture, flake) else places[flake].bare_spot)
}

pub fn letter_at(spots: [Point], point: Point) -> Int? {
  spots.find_where(spot => (spot - point).length() <= letter_reach)
}
