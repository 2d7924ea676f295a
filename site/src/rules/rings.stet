// The rings round the stage, which turn the filters and the test flake.
import ./angle { Angle, turned }
import ./optics { Pose, Setting }
import ./shape { Point, stage_radius }

pub table Ring | label: Str      | radius: F64 {
  bottom       | "Bottom filter" | 108.0
  top          | "Top filter"    | 119.0
  test_flake   | "Test flake"    | 130.0
}

pub const ring_width = 10.0
pub const scope_radius = 137.0

pub fn Ring.angle_in(self, setting: Setting) -> Angle? {
  match self {
    :bottom => setting.bottom
    :top => setting.top
    :test_flake => setting.test_flake
  }
}

// A press anywhere on the rim takes the nearest ring that's in use.
pub fn ring_at(point: Point, setting: Setting) -> Ring? {
  if not (stage_radius < point.length() <= scope_radius) { return none }
  in_use = Ring.all.filter(ring => ring.angle_in(setting) is not none)
  in_use.min_by(ring => (ring.radius - point.length()).abs())
}

// Filters that turn together carry the test flake with them.
pub fn Ring.turn(self, setting: Setting, to: Angle, turns_together: Bool) -> Setting {
  claim if @angle_in(setting) is not none { @angle_in(result) == to }
  claim (result.test_flake is none) == (setting.test_flake is none)
  claim if turns_together { is_crossed(result) == is_crossed(setting) }

  degrees = to - (@angle_in(setting) else return setting)
  match self {
    :test_flake => Setting { ..setting, test_flake: to }
    :bottom if not turns_together => Setting { ..setting, bottom: to }
    :top if not turns_together => Setting { ..setting, top: to }
    :bottom | :top => Setting {
      bottom: turned(setting.bottom, degrees),
      top: turned(setting.top, degrees),
      test_flake: setting.test_flake.map(grain => turned(grain, degrees)),
    }
  }
}

pub fn is_crossed(setting: Setting) -> Bool { (setting.top - setting.bottom).abs() == 90 }

pub fn is_test_flake_idle(setting: Setting) -> Bool {
  setting.test_flake is some(grain) and (grain - setting.top) % 90 == 0
}

// Moves each ring a share of the short way round to its notch.
pub fn glide(pose: Pose, goal: Pose, share: F64) -> Pose {
  Pose {
    bottom: toward(pose.bottom, goal.bottom, share),
    top: toward(pose.top, goal.top, share),
    test_flake: goal.test_flake.map(grain => toward(pose.test_flake else grain, grain, share)),
  }
}

fn toward(degrees: F64, goal: F64, share: F64) -> F64 {
  gap = (goal - degrees + 90.0).floor_mod(180.0) - 90.0
  if gap.abs() < 0.2 { goal } else { (degrees + gap * share).floor_mod(180.0) }
}

expect Ring.top.turn(Setting { test_flake: 45 }, 60, true)
  == Setting { bottom: 150, top: 60, test_flake: 15 }

expect Ring.top.turn(Setting { test_flake: 45 }, 60, false)
  == Setting { bottom: 0, top: 60, test_flake: 45 }

expect ring_at(Point { x: 131.0 }, Setting {}) == Ring.top
expect ring_at(Point { x: 131.0 }, Setting { test_flake: 0 }) == Ring.test_flake

expect glide(Pose { bottom: 5.0, top: 0.1 }, Pose { bottom: 165.0, top: 0.0 }, 0.5)
  == Pose { bottom: 175.0, top: 0.0 }
