// The windows of the exhibit, from the gentlest to the hardest.
import ./kit { Kit }
import ./layout { Layout }
import ./patterns { Piece }

pub table Picture | title: Str        | kit: Kit         | snapshot_limit: Int {
  sailboat        | "The Sailboat"    | :filters_only    | 6
  tulip           | "The Tulip"       | :filters_only    | 4
  fish            | "The Goldfish"    | :with_test_flake | 6
  butterfly       | "The Butterfly"   | :with_test_flake | 5
  hummingbird     | "The Hummingbird" | :with_test_flake | 4
  peacock         | "The Peacock"     | :with_test_flake | 3
}

pub fn Picture.number(self) -> Int { Int(self) + 1 }

pub fn Picture.pieces(self) -> List<Piece> {
  match self {
    :sailboat => patterns.sailboat()
    :tulip => patterns.tulip()
    :fish => patterns.fish()
    :butterfly => patterns.butterfly()
    :hummingbird => patterns.hummingbird()
    :peacock => patterns.peacock()
  }
}

// These are worked out by the build, which stops if any flake has no bare patch.
const layouts: List<Layout> = Picture.all.map(picture => laid_out(picture))

fn laid_out(picture: Picture) -> Layout {
  Layout(picture.pieces().map(piece => piece.place)) catch covered {
    panic("flake {covered.flake} of the {picture.name} has no bare patch")
  }
}

pub fn Picture.layout(self) -> read Layout { layouts[Int(self)] }
pub fn Picture.flake_count(self) -> Size { @layout().places.size }
