// The studio's controls for the chosen flake's shape, size, turn and position.
import icons { Icon }
import ../bench
import ../rules/angle { notch }
import ../rules/cut { Cut, Form, Scale, Turn }
import ../rules/lettering { letter }
import ../visit
import ./slider { Slider }

live cut = visit.cuts[bench.chosen]

// If the new outline would reach past the edge, the flake moves in to make room.
fn recut(wanted: Cut) {
  visit.set_cut(bench.chosen, wanted.put_near(wanted.middle()))
}

table Way | key: Str     | x: i8 | y: i8 {
  left    | "ArrowLeft"  | -1    | 0
  up      | "ArrowUp"    | 0     | -1
  down    | "ArrowDown"  | 0     | 1
  right   | "ArrowRight" | 1     | 0
}

fn step(way: Way) {
  index = bench.chosen
  visit.change_draft(draft => draft.step(index, way.x, way.y))
}

pub fn step_by_key(event: KeyEvent) {
  if event.alt or event.ctrl or event.meta { return }
  way = Way.all.first_where(way => way.key == event.key) else return
  event.prevent_default()
  step(way)
}

pub view Cutter() {
  <fieldset class="cutter">
    <legend>"Outline of {letter(bench.chosen)}"</legend>
    <div class="segmented" role="group" aria-label="Shape">
      for form in Form.all {
        <button aria-pressed={form == @cut.form} on.click={recut(Cut { ..@cut, form })}>
          {form.label}
        </button>
      }
    </div>
    <div class="segmented" role="group" aria-label="Size">
      for scale in Scale.all {
        <button aria-pressed={scale == @cut.scale} on.click={recut(Cut { ..@cut, scale })}>
          {scale.label}
        </button>
      }
    </div>
    // Each flake gets a new slider, which ends any drag of the last one's.
    <Slider
      key={bench.chosen}
      caption="Turn"
      label="Turn the outline of {letter(bench.chosen)}"
      degrees={@cut.turn}
      most={360 - notch}
      on.turn={if Turn.of(value) is some(turn) { recut(Cut { ..@cut, turn }) }}
    />
    <div class="mover" on.keydown={step_by_key(event)}>
      <output class="number">"{letter(bench.chosen)} is at ({@cut.x}, {@cut.y})"</output>
      for way in Way.all {
        <button class="icon" aria-label="Move {way.name}" on.click={step(way)}>
          <Icon
            name={match way {
              :left => icons.arrow_left
              :up => icons.arrow_up
              :down => icons.arrow_down
              :right => icons.arrow_right
            }}
          />
        </button>
      }
    </div>
  </fieldset>
}
