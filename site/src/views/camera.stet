// The shutter, and the strip of snapshots that it has taken.
import browser
import icons { Icon }
import ../bench
import ../paint/drawing { fresh_pen }
import ../paint/stage { paint_lit }
import ../rules/optics { Setting }
import ../rules/rings { is_test_flake_idle }
import ../rules/shape { stage_radius }
import ../visit
import ./easel { easel }

pub view Camera() {
  <section class="camera" aria-label="Camera">
    <div class="row">
      <button
        class="primary"
        disabled={not visit.game.can_snap(bench.setting)}
        on.click={visit.play(:snap(bench.setting))}
      >
        <Icon name={icons.camera}/>"Take a snapshot"
      </button>
      <span>"{visit.game.snapshots_left()} of {visit.puzzle.snapshot_limit()} left"</span>
      if is_test_flake_idle(bench.setting) {
        <small data-ring="test_flake">
          "Along or across the top filter, the test flake does nothing."
        </small>
      }
    </div>
    <div class="film">
      for index, setting in visit.game.snapshots key index {
        <Snapshot number={index + 1} setting={setting}/>
      }
      for index in visit.game.snapshots.size..visit.puzzle.snapshot_limit() {
        <span class="unexposed" aria-hidden="true">"{index + 1}"</span>
      }
    </div>
  </section>
}

fn in_words(setting: Setting) -> Text {
  filters = "filters at {setting.bottom}° and {setting.top}°"
  if setting.test_flake is some(grain) { "{filters}, test flake at {grain}°" } else { filters }
}

// Choosing a snapshot turns the rings back to where they were, so both stacks are in its light.
view Snapshot(number: Int, setting: Setting) {
  live stand = easel()
  live look = visit.game.snapshot_at(setting)

  task repaint {
    restart on @stand.blanks, @look

    pen = fresh_pen(@stand.canvas else return, stage_radius) else return
    paint_lit(pen, visit.puzzle.layout(), @look else return)
  }

  <button
    class="plain snapshot"
    aria-label="Snapshot {number}: {in_words(setting)}"
    aria-pressed={bench.setting == setting}
    on.click={bench.go_to(setting)}
  >
    <canvas width="180" height="180" on.mount={@stand.hold(element)}></canvas>
    <b>"{number}"</b>
    <small>
      <span data-ring="bottom">"{setting.bottom}° "</span>
      <span data-ring="top">"{setting.top}° "</span>
      if setting.test_flake is some(grain) { <span data-ring="test_flake">"{grain}°"</span> }
    </small>
  </button>
}
