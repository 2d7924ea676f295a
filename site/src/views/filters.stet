// The sliders that turn the rings, for those who'd rather not drag them.
import ../bench
import ../rules/angle { Angle, nearest_angle, notch }
import ../rules/rings { Ring }
import ../visit
import ./slider { Slider }

pub view AngleSlider(label: Str, angle: Angle, on.turn: Angle, ...div) {
  <Slider
    caption={label}
    label={label}
    degrees={angle}
    most={180 - notch}
    on.turn={on.turn(nearest_angle(F64(value)))}
    ...
  />
}

pub view Filters() {
  <section class="filters" aria-label="Filters">
    for ring in Ring.all {
      if ring.angle_in(bench.setting) is some(angle) {
        <AngleSlider
          data-ring={ring.name}
          label={ring.label}
          angle={angle}
          on.turn={bench.turn(ring, value)}
        />
      }
    }
    <div class="switches">
      <label>
        <input
          type="checkbox"
          role="switch"
          checked={bench.turns_together}
          on.change={bench.turn_together(checked)}
        />
        "Turn together"
      </label>
      if visit.stage.kit == :with_test_flake {
        <label>
          <input
            type="checkbox"
            role="switch"
            checked={bench.setting.test_flake is not none}
            on.change={bench.use_test_flake(checked)}
          />
          "Test flake in"
        </label>
      }
    </div>
  </section>
}
