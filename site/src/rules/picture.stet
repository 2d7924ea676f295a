// The windows of the exhibit, from the gentlest to the hardest.
import ./kit { Kit }
import ./layout { Layout }
import ./patterns { Piece }
import ./survey { Region, survey }

pub table Picture | title: Str        | kit: Kit         | snapshot_limit: Int {
  sailboat        | "The Sailboat"    | :filters_only    | 6
  tulip           | "The Tulip"       | :filters_only    | 4
  fish            | "The Goldfish"    | :with_test_flake | 6
  butterfly       | "The Butterfly"   | :with_test_flake | 5
  hummingbird     | "The Hummingbird" | :with_test_flake | 4
  peacock         | "The Peacock"     | :with_test_flake | 3
}

pub fn Picture.number(self) -> Int { Int(self) + 1 }

pub fn Picture.pieces(self) -> List<Piece> {
  match self {
    :sailboat => patterns.sailboat()
    :tulip => patterns.tulip()
    :fish => patterns.fish()
    :butterfly => patterns.butterfly()
    :hummingbird => patterns.hummingbird()
    :peacock => patterns.peacock()
  }
}

// These are worked out by the build, which stops if any flake has no lone patch.
const layouts: List<Layout> = Picture.all.map(picture => laid_out(picture))

fn laid_out(picture: Picture) -> Layout {
  Layout(picture.pieces().map(piece => piece.place)) catch covered {
    panic("flake {covered.flake} of the {picture.name} has no lone patch")
  }
}

pub fn Picture.layout(self) -> read Layout { layouts[Int(self)] }
pub fn Picture.flake_count(self) -> Size { @layout().places.size }

// Each set of flakes that lie together somewhere. Only proofs and tests ask for these.
pub fn Picture.regions(self) -> read List<Region> { regions[Int(self)] }

const regions: List<List<Region>> =
  layouts.map(layout => survey(layout.places.map(place => place.outline)))

// The build checks this of every picture, since the prover can't follow the geometry.
fn has_a_pane_for_each_region(picture: Picture) -> Bool {
  (found, panes) = (picture.regions(), picture.layout().panes)
  found.all(region => panes.any(pane => pane.flakes == region.flakes))
    and panes.all(pane => found.any(region => region.flakes == pane.flakes))
}

const all_have_their_panes: Bool = Picture.all.all(has_a_pane_for_each_region)

// A layout's panes take in every overlap that shows, and none that doesn't.
pub proof fn panes_are_the_regions(picture: Picture) {
  claim every region in picture.regions() {
    any pane in picture.layout().panes { pane.flakes == region.flakes }
  }

  claim every pane in picture.layout().panes {
    any region in picture.regions() { region.flakes == pane.flakes }
  }

  prove all_have_their_panes
}
