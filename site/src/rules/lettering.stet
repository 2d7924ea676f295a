// Each flake's letter, and where it goes on the stage.
import ./picture { Picture }
import ./puzzle { Puzzle }
import ./shape { Point, at }

pub fn letter(flake: Int) -> Text { "{Char(u8(65 + flake))}" }

pub fn letters(flakes: [Int]) -> Text {
  names = flakes.map(letter)
  if names.size < 2 { return names.join("") }
  "{names[..names.size - 1].join(", ")} and {names[names.size - 1]}"
}

expect letters([1]) == "B" and letters([0, 2]) == "A and C" and letters([0, 1, 3]) == "A, B and D"

// Letters don't shrink with the stage, so on a phone one reaches nearly this far from its middle.
const letter_reach = 12.0

// A letter would hide over half of these flakes, so it straddles an edge that has nothing beyond.
table spot_at_edge(picture: Picture, flake: Int) -> Point? {
  :butterfly   | 5 => at(0, -65)
  :hummingbird | 6 => at(30, 58)
  :peacock     | 8 => at(0, -8)
  _            | _ => none
}

pub fn letter_spots(puzzle: Puzzle) -> List<Point> {
  places = puzzle.layout().places
  :ours(picture) = puzzle else return places.map(place => place.lone_spot)
  List.filled_by(places.size, flake => spot_at_edge(picture, flake) else places[flake].lone_spot)
}

pub fn letter_at(spots: [Point], point: Point) -> Int? {
  spots.find_where(spot => (spot - point).length() <= letter_reach)
}
