// The screen where the visitor makes a window of their own.
import icons { Icon }
import ../bench
import ../rules/lettering { letter, letters }
import ../rules/room { crowded }
import ../rules/stack { Look }
import ../visit
import ./builder { FlakeChooser, GrainControls, ThicknessChart }
import ./cutter { Cutter, step_by_key }
import ./filters { Filters }
import ./hiding { HideButton }
import ./scope { Scope }

pub view Studio() {
  live named = crowded(visit.stage.layout.places)

  <main class="workbench studio">
    <p class="guide" class.crowded={not @named.is_empty()} role="status">
      <Icon name={if @named.is_empty() { icons.lightbulb } else { icons.triangle_alert }}/>
      <span>{in_words(@named)}</span>
    </p>
    <div class="scopes">
      <figure id="own" tabindex="0" on.keydown={step_by_key(event)}>
        <figcaption>
          <h2>"Your window"</h2>

          // On a phone this stays in view, when the line above has scrolled away.
          if @named.is_empty() {
            <small>"Drag a flake, or use the arrow keys"</small>
          } else {
            <small class="danger">"Too crowded: {letters(@named)}"</small>
          }
        </figcaption>
        // Removing a flake changes the others' letters, so it ends any drag.
        <Scope
          key={visit.cuts.size}
          label="Your window"
          look={Look.of(visit.stage.layout, visit.stack, bench.pose)}
          stroke={:carries}
          grain={bench.flake.grain}
        />
      </figure>
    </div>
    <div class="instruments"><Filters/></div>
    <section class="builder" aria-label="Make your window">
      <div on.keydown={step_by_key(event)}><FlakeChooser/></div>
      <AddAndRemove/>
      <Cutter/>
      <ThicknessChart/>
      <GrainControls/>
      <HideButton is_ready={@named.is_empty()}/>
    </section>
  </main>
}

fn in_words(named: [Int]) -> Text {
  match named {
    [] => "Every flake has a part that lies alone, where your friend can read its color."
    [_] => "Flake {letters(named)} needs a larger part that lies alone."
    else => "Flakes {letters(named)} each need a larger part that lies alone."
  }
}

fn add_flake() {
  visit.change_draft(draft => draft.add())
  bench.choose(visit.stack.size - 1)
}

fn remove_flake(index: Size) { visit.change_draft(draft => draft.remove(index)) }

view AddAndRemove() {
  <div class="row">
    <button class="small" disabled={not visit.album.draft.can_add()} on.click={add_flake()}>
      <Icon name={icons.plus}/>"Add a flake"
    </button>
    <button
      class="small"
      disabled={not visit.album.draft.can_remove()}
      on.click={remove_flake(bench.chosen)}
    >
      <Icon name={icons.trash_2}/>"Remove flake {letter(bench.chosen)}"
    </button>
  </div>
}
