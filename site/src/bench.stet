// How the instruments stand. Both stacks lie between the same filters.
import ./rules/angle { Angle }
import ./rules/optics { Setting }
import ./rules/rings { Ring, glide }

pub var setting = Setting {}
pub var is_linked = true

// Where the rings are drawn, which lags a moment behind the setting.
pub var pose = Setting {}.pose()

task follow_setting {
  run while @pose != @setting.pose()

  var last_frame = await Window.next_frame()
  loop {
    now = await Window.next_frame()
    share = if prefers_stillness() { 1.0 } else { 1.0 - ((last_frame - now) / 60.0).exp() }
    last_frame = now
    @pose = glide(@pose, @setting.pose(), share)
  }
}

pub fn prefers_stillness() -> Bool { Window.matches_media("(prefers-reduced-motion: reduce)") }

pub fn turn(ring: Ring, to: Angle) { @setting = ring.turn(@setting, to, @is_linked) }
pub fn go_to(setting: Setting) { @setting = setting }
pub fn link(is_linked: Bool) { @is_linked = is_linked }
