// The screen where the visitor studies the hidden stack and builds their own.
import ../bench
import ../visit
import ./camera { Camera }
import ./filters { Filters }
import ./scope { Scope }

pub view Workbench() {
  <main class="workbench">
    <div class="scopes">
      <HiddenScope/>
    </div>
    <div class="instruments">
      <Filters/>
      <Camera/>
    </div>
  </main>
}

view HiddenScope() {
  live caption = match visit.game.snapshots.find(bench.setting) {
    some(index) => "snapshot {index + 1}"
    none => "no snapshot at these angles"
  }

  <figure id="hidden">
    <figcaption><h2>"Hidden stack"</h2><small>{@caption}</small></figcaption>
    <Scope label="The hidden stack" look={visit.game.snapshot_at(bench.setting)}/>
  </figure>
}
