// How the stage is set, whatever sheets and grains its flakes have.
import ./cut { Cut }
import ./kit { Kit }
import ./layout { Layout }
import ./lettering { letter_spots }
import ./puzzle { Puzzle }
import ./room { places_of }
import ./shape { Point }

pub data Stage { kit: Kit, layout: Layout, letters: List<Point> }

pub fn Stage.of_window(puzzle: Puzzle) -> Stage {
  Stage { kit: puzzle.kit(), layout: puzzle.layout(), letters: letter_spots(puzzle) }
}

pub fn Stage.of_draft(cuts: [Cut]) -> Stage {
  layout = Layout.sketch(places_of(cuts))
  Stage { kit: :with_test_flake, letters: layout.places.map(place => place.lone_spot), layout }
}
