// A stage inside its rings, where the pointer can turn a ring, choose a flake or stroke it.
import browser
import ../bench
import ../paint/drawing { fresh_pen, resize, sharp_size }
import ../paint/rim { paint_rim }
import ../paint/stage { paint_choice, paint_clear, paint_lit }
import ../rules/angle { Angle, nearest_angle }
import ../rules/lettering { letter, letter_at }
import ../rules/rings { Ring, ring_at, scope_radius }
import ../rules/room { lies_alone }
import ../rules/shape { Point }
import ../rules/stack { Look }
import ../visit
import ./easel { easel }

// What a stroke does to the flake that it starts on, which it always chooses.
pub type Stroke = only_chooses | combs_grain | carries

// A ring or a cut keeps its offset from the pointer, so that it doesn't jump when it's taken.
type Grip =
  | ring(ring: Ring, offset: F64)
  | flake(index: Int, start: Point)
  | cut(index: Int, offset: Point)

// A shorter stroke is taken for an unsteady click.
const least_stroke = 12.0

fn stage_point(event: PointerEvent) -> Point {
  Point { x: event.x / event.width - 0.5, y: event.y / event.height - 0.5 } * (2.0 * scope_radius)
}

// A letter may reach past its flake's edge, and still stands for it there.
fn flake_under(point: Point, stroke: Stroke) -> Int? {
  if stroke == :carries and is_buried_here(bench.chosen, point) { return bench.chosen }
  visit.stage.layout.pick(point) else letter_at(visit.stage.letters, point)
}

// Such a flake could lose every press to those that cover it, and so never be pulled out.
fn is_buried_here(flake: Int, point: Point) -> Bool {
  not lies_alone(visit.stage.layout.places, flake)
    and visit.stage.layout.places[flake].outline.covers(point)
}

fn percent(coordinate: F64) -> F64 { 50.0 + 50.0 * coordinate / scope_radius }

// With no look, the flakes are clear. `grain` is the chosen flake's, if it may be seen.
pub view Scope(label: Str, look: Look?, stroke: Stroke, grain: Angle? = none) {
  live stand = easel()
  var pixels = 0
  var grips = Map<Int, Grip>()

  task repaint {
    restart on @stand.blanks, @pixels, visit.stage.layout, look, grain, bench.pose, bench.chosen

    surface = @stand.canvas else return
    if surface.width != @pixels { resize(surface, @pixels) }
    pen = fresh_pen(surface, scope_radius) else return
    layout = visit.stage.layout
    paint_rim(pen, bench.pose)
    if look is some(lit) { paint_lit(pen, layout, lit) } else { paint_clear(pen, layout) }
    paint_choice(pen, layout.places[bench.chosen].outline, grain)
  }

  // The rim's fine lines break up if the browser has to shrink the canvas far.
  fn follow_size(element: HTMLCanvasElement) {
    @stand.hold(element)
    @pixels = sharp_size(element)
    ResizeObserver(_ => @pixels = sharp_size(element)).observe(element)
  }

  fn press(event: PointerEvent) {
    if event.button != 0 or not @grips.is_empty() { return }
    point = stage_point(event)
    if ring_at(point, bench.setting) is some(ring) and ring.angle_in(bench.setting) is some(angle) {
      @grips[event.id] = :ring(ring, F64(angle) - point.degrees())
    } else if flake_under(point, stroke) is some(index) {
      bench.choose(index)
      match stroke {
        :only_chooses => {}
        :combs_grain => @grips[event.id] = :flake(index, point)
        :carries => @grips[event.id] = :cut(index, visit.cuts[index].middle() - point)
      }
    }
  }

  fn drag(event: PointerEvent) {
    point = stage_point(event)
    match @grips.get(event.id) else return {
      :ring(ring, offset) => bench.turn(ring, nearest_angle(point.degrees() + offset))
      :flake(index, start) => if (point - start).length() >= least_stroke {
        bench.set_grain(index, nearest_angle((point - start).degrees()))
      }
      :cut(index, offset) => visit.set_cut(index, visit.cuts[index].put_near(point + offset))
    }
  }

  <div class="scope">
    <canvas
      role="img"
      aria-label={label}
      on.mount={follow_size(element)}
      on.pointerdown={press(event)}
      on.pointermove={drag(event)}
      on.pointerup={@grips.swap_remove(event.id)}
      on.pointercancel={@grips.swap_remove(event.id)}
    ></canvas>
    for index, spot in visit.stage.letters key index {
      <span
        class="letter"
        class.chosen={index == bench.chosen}
        style.left="{percent(spot.x)}%"
        style.top="{percent(spot.y)}%"
        aria-hidden="true"
      >
        {letter(index)}
      </span>
    }
  </div>
}
