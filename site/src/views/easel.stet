// Holds a view's canvas, and says when that has to be painted afresh.
import browser

// A canvas is blank when it first appears, and again whenever the browser's graphics restart. So
// the task that paints it restarts on `blanks`.
pub helper easel() {
  pub var canvas: HTMLCanvasElement? = none
  pub var blanks = 0

  pub fn hold(element: HTMLCanvasElement) {
    @canvas = element
    @blanks += 1
    element.on_contextrestored(_ => @blanks += 1)
  }
}
