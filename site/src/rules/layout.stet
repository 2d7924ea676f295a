// Where the flakes of a stack lie, and the panes that their overlaps cut the stage into.
import ./shape { Point, Shape }

// The least radius of a flake's lone patch in our six windows. room.stet asks more of a made one.
pub const our_lone_radius = 7.0

// A flake's outline, and the middle of a patch of it that no other flake is over or under.
pub data Place { outline: Shape, lone_spot: Point }

// A region where just these flakes lie, lowest first. Its outline takes in any deeper panes too.
pub data Pane { flakes: List<Int>, outline: Shape }

// These are some of a stack's `count` flakes, each listed once, lowest first.
pub spec fn is_pile(flakes: [Int], count: Int) -> Bool {
  flakes.size > 0 and every i, flake in flakes {
    0 <= flake < count and every below in 0..i { flakes[below] < flake }
  }
}

pub type Covered { pub flake: Int }

// The panes run from the shallowest to the deepest, which is the order to paint them in.
pub type Layout { pub readonly places: List<Place>, pub readonly panes: List<Pane> }
  claim every pane in @panes { is_pile(pane.flakes, @places.size) }
  claim every i, pane in @panes {
    every earlier in 0..i { @panes[earlier].flakes.size <= pane.flakes.size }
  }
  // Each flake's own pane has its index.
  claim @places.size <= @panes.size and every i, pane in @panes {
    if i < @places.size { pane.flakes == [i] } else { pane.flakes.size > 1 }
  }

fn Place.is_within(self, shape: Shape) -> Bool { shape.depth(@lone_spot) >= our_lone_radius }
fn Place.is_clear_of(self, shape: Shape) -> Bool { shape.depth(@lone_spot) <= -our_lone_radius }

// Our six windows are laid out by this, and nothing changes a Layout.
pub fn Layout.new(places: [Place]) -> Layout {
  // Each flake needs a patch that's within its own outline, and clear of all the others.
  claim succeeds == every i, place in places {
    place.is_within(place.outline)
      and every j, other in places { i == j or place.is_clear_of(other.outline) }
  }

  claim if succeeds { identical(result.places[..], places) }

  for flake, place in places {
    if not place.is_within(place.outline) { fail Covered { flake } }
    for i, other in places {
      invariant every j in 0..i { j == flake or place.is_clear_of(places[j].outline) }

      if i != flake and not place.is_clear_of(other.outline) { fail Covered { flake } }
    }
  }

  Layout.sketch(places)
}

// This checks nothing, since a draft's flakes may be covered. It also lays out every made window,
// once room.stet has passed its flakes.
pub fn Layout.sketch(places: [Place]) -> Layout {
  claim identical(result.places[..], places)

  lone = List.filled_by(places.size, i => Pane { flakes: [i], outline: places[i].outline })
  Layout {
    places,
    panes: lone + showing(all_overlaps(places)).filter(pane => pane.flakes.size > 1),
  }
}

// Every set of flakes that have a part in common, smallest sets first.
fn all_overlaps(places: [Place]) -> List<Pane> {
  claim every pane in result { is_pile(pane.flakes, places.size) }
  claim every i, pane in result {
    every earlier in 0..i { result[earlier].flakes.size <= pane.flakes.size }
  }

  var panes = List<Pane>()
  for flake, place in places {
    // The panes so far have only lower flakes, so adding this one keeps each in order.
    invariant every pane in panes { is_pile(pane.flakes, flake) }

    panes += panes.filter_map(pane => {
      some(Pane { flakes: pane.flakes + [flake], outline: try pane.outline.overlap(place.outline) })
    })

    panes.push(Pane { flakes: [flake], outline: place.outline })
  }

  panes.sorted_by(pane => pane.flakes.size)
}

// Leaves out each pane that deeper ones cover completely, since no test could show it.
fn showing(panes: [Pane]) -> List<Pane> { panes.filter(pane => own_area(pane, panes) > 1e-6) }

// The area where just this pane's flakes lie, by inclusion and exclusion.
fn own_area(pane: Pane, panes: [Pane]) -> F64 {
  within = panes.filter(other => pane.flakes.all(flake => other.flakes.has(flake)))
  within.sum(other => (-1.0).powi(other.flakes.size - pane.flakes.size) * other.outline.area())
}

pub fn Layout.overlaps(self) -> List<Pane> { @panes.filter(pane => pane.flakes.size > 1) }

// Lowest first.
pub fn Layout.flakes_at(self, point: Point) -> List<Int> {
  List.filled_by(@places.size, i => i).filter(i => @places[i].outline.covers(point))
}

// The flake that someone who points here most likely means.
pub fn Layout.pick(self, point: Point) -> Int? {
  @flakes_at(point).min_by(i => (@places[i].lone_spot - point).length())
}
