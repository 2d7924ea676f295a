// Whether each flake of a made window has room to be read where it lies alone.
import ./cut { Cut, rounding }
import ./layout { Place }
import ./shape { Point, Shape }

// A circle of this radius has twice the area of a letter, at the largest that one is drawn.
pub const made_lone_radius = 17.0

// No point is more than 1.8 from this grid, so the search misses no circle of radius 19.
const grid = 2.5
const grid_steps = 40

// The radius of the widest circle round the point that's within this flake, and clear of the rest.
// Outside the flake it's negative.
fn room_at(point: Point, outlines: [Shape], flake: Int) -> F64 {
  var room = outlines[flake].depth(point)
  for i, other in outlines {
    if i != flake and room > 0.0 { room = min(room, other.distance_to(point)) }
  }

  room
}

// The roomiest point of the grid, or the flake's middle if none has room enough.
fn roomiest_spot(middle: Point, outlines: [Shape], flake: Int) -> Point {
  var spot = middle, best = max(room_at(middle, outlines, flake), made_lone_radius - 2.0 * rounding)
  for row in -grid_steps..=grid_steps {
    var column = -grid_steps
    while column <= grid_steps {
      point = Point { x: F64(column), y: F64(row) } * grid
      room = room_at(point, outlines, flake)
      if room > best + rounding { (spot, best) = (point, room) }

      // Room grows no faster than the point moves, so the points that this skips are no better.
      column += 1 + ((best - room) / grid).to_int_clamped(0, 2 * grid_steps)
    }
  }

  spot
}

pub fn places_of(cuts: [Cut]) -> List<Place> {
  outlines = cuts.map(cut => cut.outline())
  List.filled_by(cuts.size, flake => Place {
    outline: outlines[flake],
    lone_spot: roomiest_spot(cuts[flake].middle(), outlines, flake),
  })
}

// The search only proposes a spot, and this decides.
pub fn lies_alone(places: [Place], flake: Int) -> Bool {
  require 0 <= flake < places.size

  spot = places[flake].lone_spot
  places[flake].outline.depth(spot) >= made_lone_radius - rounding and every i, other in places {
    i == flake or other.outline.distance_to(spot) >= made_lone_radius - rounding
  }
}

// The flakes that the studio names.
pub fn crowded(places: [Place]) -> List<Int> {
  claim every flake in 0..places.size { result.has(flake) != lies_alone(places, flake) }
  claim every flake in result { 0 <= flake < places.size }

  List.filled_by(places.size, i => i).filter(flake => not lies_alone(places, flake))
}
