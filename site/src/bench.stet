// How the instruments stand. Both stacks lie between the same filters.
import ./rules/angle { Angle, notch, turned }
import ./rules/bookmark { Whereabouts }
import ./rules/game { WindowId }
import ./rules/optics { Flake, Setting, Sheets }
import ./rules/rings { Ring, glide }
import ./visit

fn first_setting() -> Setting { visit.last_snapshot else Setting {} }

pub var setting = first_setting()
pub var turns_together = true

// Where the rings are drawn, which lags a moment behind the setting.
pub var pose = @setting.pose()

task follow_setting {
  run while @pose != @setting.pose()

  var last_frame = await Window.next_frame()
  loop {
    now = await Window.next_frame()
    lag = if @is_spinning { 500.0 } else { 60.0 }
    share = if prefers_stillness() { 1.0 } else { 1.0 - ((last_frame - now) / lag).exp() }
    last_frame = now
    @pose = glide(@pose, @setting.pose(), share)
  }
}

// A finished window can be left to turn by itself.
pub var is_spinning = false

task keep_spinning {
  run while @is_spinning

  while visit.game.is_unveiled {
    @setting = Ring.top.turn(@setting, turned(@setting.top, notch), @turns_together)
    await sleep(500ms)
  }

  @is_spinning = false
}

fn prefers_stillness() -> Bool { Window.matches_media("(prefers-reduced-motion: reduce)") }

pub fn turn(ring: Ring, to: Angle) {
  @is_spinning = false
  @setting = ring.turn(@setting, to, @turns_together)
}

pub fn spin(is_spinning: Bool) { @is_spinning = is_spinning }
pub fn go_to(setting: Setting) { @setting = setting }
pub fn turn_together(turns_together: Bool) { @turns_together = turns_together }

// The test flake goes in at 45° to the top filter, where it shifts the colors most.
pub fn use_test_flake(is_in: Bool) {
  @setting.test_flake = if is_in { turned(@setting.top, -45) } else { none }
}

// The flake of the visitor's stack that they're working on.
var choice = 0

// The flake that was chosen may since have been removed, here or in another tab.
pub live chosen = min(@choice, visit.stack.size - 1)
pub live flake = visit.stack[@chosen]

pub fn choose(index: Int) { @choice = index }
pub fn set_sheets(sheets: Sheets) { visit.set_flake(@chosen, Flake { ..@flake, sheets }) }

// This names its flake, since another hand may choose a different one partway through a drag.
pub fn set_grain(index: Int, grain: Angle) {
  was = visit.stack[index]
  if grain != was.grain { visit.set_flake(index, Flake { ..was, grain }) }
}

// Each window has its own flakes and its own kit, so the instruments start afresh.
fn reset() {
  @choice = 0
  @turns_together = true
  @is_spinning = false
  @setting = first_setting()
}

pub fn open(there: Whereabouts) {
  visit.go_to(there)
  reset()
}

task leave_removed_window {
  run while visit.is_gone

  visit.forget_gone_window()
  if visit.here is :window(_) { reset() }
}

// This names its window, since another tab may remove the open one while the visitor is asked.
pub fn start_over(id: WindowId) {
  visit.start_over(id)
  open(:window(id))
}
