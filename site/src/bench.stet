// How the instruments stand. Both stacks lie between the same filters.
import ./rules/angle { Angle, turned }
import ./rules/optics { Flake, Setting, Sheets }
import ./rules/rings { Ring, glide }
import ./visit

pub var setting = Setting {}
pub var is_linked = true

// Where the rings are drawn, which lags a moment behind the setting.
pub var pose = Setting {}.pose()

task follow_setting {
  run while @pose != @setting.pose()

  var last_frame = await Window.next_frame()
  loop {
    now = await Window.next_frame()
    share = if prefers_stillness() { 1.0 } else { 1.0 - ((last_frame - now) / 60.0).exp() }
    last_frame = now
    @pose = glide(@pose, @setting.pose(), share)
  }
}

pub fn prefers_stillness() -> Bool { Window.matches_media("(prefers-reduced-motion: reduce)") }

pub fn turn(ring: Ring, to: Angle) { @setting = ring.turn(@setting, to, @is_linked) }
pub fn go_to(setting: Setting) { @setting = setting }
pub fn link(is_linked: Bool) { @is_linked = is_linked }

// The test flake goes in at 45° to the top filter, where it shifts the colors most.
pub fn use_test_flake(is_in: Bool) {
  @setting.test_flake = if is_in { turned(@setting.top, -45) } else { none }
}

// The flake of the visitor's stack that they're working on.
pub var chosen = 0
pub live flake = visit.game.stack[@chosen]

pub fn choose(index: Int) { @chosen = index }
pub fn set_sheets(sheets: Sheets) { visit.play(:set_flake(@chosen, Flake { ..@flake, sheets })) }

pub fn set_grain(grain: Angle) {
  if grain != @flake.grain { visit.play(:set_flake(@chosen, Flake { ..@flake, grain })) }
}
