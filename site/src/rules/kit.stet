// The tests that a visitor can run, and whether any of them tells two piles of flakes apart.
import ./angle { Angle, notch }
import ./optics { Flake, Setting, color_of }

pub type Kit = filters_only | with_test_flake

pub fn Kit.offers(self, setting: Setting) -> Bool {
  self == :with_test_flake or setting.test_flake is none
}

// Every test that the kit offers.
pub fn Kit.settings(self) -> List<Setting> {
  claim every setting: Setting { result.has(setting) == @offers(setting) }

  var settings = List<Setting>()
  for bottom in 0..180 by notch {
    invariant every s: Setting { settings.has(s) == (@offers(s) and s.bottom < bottom) }

    for top in 0..180 by notch {
      invariant every s: Setting {
        settings.has(s) == (@offers(s) and (s.bottom, s.top) < (bottom, top))
      }

      settings.extend(@settings_at(bottom, top))
    }
  }

  settings
}

fn Kit.settings_at(self, bottom: Angle, top: Angle) -> List<Setting> {
  claim every s: Setting {
    result.has(s) == (@offers(s) and s.bottom == bottom and s.top == top)
  }

  // A bound shows the prover that comparing two stacks never runs out of room.
  claim result.size <= 1 + 180 / notch

  var settings: List<Setting> = [Setting { bottom, top }]
  if self == :filters_only { return settings }
  for grain in 0..180 by notch {
    invariant every s: Setting {
      settings.has(s) == (s.bottom == bottom and s.top == top and (s.test_flake else -1) < grain)
    }

    settings.push(Setting { bottom, top, test_flake: grain })
  }

  settings
}

// This tries every test, and so needs no theory of which angles look the same.
pub fn Kit.sees_alike(self, a: [Flake], b: [Flake]) -> Bool {
  claim result == every setting: Setting {
    if @offers(setting) { color_of(a, setting.pose()) == color_of(b, setting.pose()) }
  }

  a == b or @settings().all(setting => color_of(a, setting.pose()) == color_of(b, setting.pose()))
}

// The prover can't follow the optics, so proofs take this as given. kit.tests tries every case.
pub spec fn twins_look_alike() -> Bool {
  every flake: Flake { Kit.filters_only.sees_alike([flake], [flake.twin()]) }
}

// With the test flake, these are always enough.
pub const three_snapshots: List<Setting> = [
  Setting { bottom: 0, top: 90, test_flake: 45 },
  Setting { bottom: 30, top: 120, test_flake: 75 },
  Setting { bottom: 60, top: 150, test_flake: 105 },
]

// Proofs take this as given too, and kit.tests tries every pair.
pub spec fn three_snapshots_tell_flakes_apart() -> Bool {
  every a: Flake {
    every b: Flake { a == b or not look_the_same_in_three_snapshots(a, b) }
  }
}

pub spec fn look_the_same_in_three_snapshots(a: Flake, b: Flake) -> Bool {
  every setting in three_snapshots {
    color_of([a], setting.pose()) == color_of([b], setting.pose())
  }
}
