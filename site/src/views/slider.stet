// A slider for an angle, which a finger can scroll the page from.
import browser
import ../rules/angle { notch }

// A browser sets a slider as soon as a finger lands, before it knows whether that will scroll. So
// the value is held back until the finger lifts, or is plainly dragging along the slider.
type Touch = landed(finger: Int, x: F64, y: F64) | heading_away | scrolling

// How many more pixels a finger has to go one way than the other, to show which way it means.
const clear_lead = 10.0

// `label` is what a screen reader says, and `caption` is what's shown.
pub view Slider(caption: Str, label: Str, degrees: Int, most: Int, on.turn: Int, ...div) {
  var touch: Touch? = none
  var held: Int? = none
  var stopped_a_glide = false

  // Only a listener that could prevent scrolling is told that the page is already under way.
  fn watch_for_glides(input: HTMLElement) {
    input.on_touchstart(event => @stopped_a_glide = not event.cancelable, passive: false)
  }

  fn land(event: PointerEvent) {
    @held = none
    @stopped_a_glide = false
    @touch = if event.touch or event.pen {
      :landed(event.id, event.client_x, event.client_y)
    } else {
      none
    }
  }

  fn follow(event: PointerEvent) {
    some(:landed(finger, x, y)) = @touch else return
    if event.id != finger { return }
    lead = (event.client_x - x).abs() - (event.client_y - y).abs()
    if lead > clear_lead { let_through() } else if lead < -clear_lead { @touch = :heading_away }
  }

  fn lift() {
    if @stopped_a_glide { @held = none }
    let_through()
  }

  fn let_through() {
    @touch = none
    if @held.take() is some(value) { on.turn(value) }
  }

  // The browser may go on moving the slider while it scrolls, until the touch ends.
  fn ignore_touch() {
    @touch = :scrolling
    @held = none
  }

  fn end_scrolling() {
    if @touch is some(:scrolling) { @touch = none }
  }

  fn hear(value: Int) {
    match @touch {
      none => on.turn(value)
      some(:scrolling) => {}
      some(_) => @held = value
    }
  }

  <div class="slider" ...>
    <span aria-hidden="true">{caption}</span>
    <input
      type="range"
      min="0"
      max={most}
      step={notch}
      aria-label={label}
      aria-valuetext="{degrees} degrees"
      value={degrees}
      on.mount={watch_for_glides(element)}
      on.input={hear(value)}
      on.pointerdown={land(event)}
      on.pointermove={follow(event)}
      on.pointerup={lift()}
      on.pointercancel={ignore_touch()}
      on.touchend={end_scrolling()}
      on.touchcancel={end_scrolling()}
      on.keydown={end_scrolling()}
    />
    <span class="number" aria-hidden="true">"{degrees}°"</span>
  </div>
}
