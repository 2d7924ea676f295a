// The screen where the visitor studies the hidden stack and builds their own.
import ../bench
import ../visit
import ./builder { Builder }
import ./camera { Camera }
import ./filters { Filters }
import ./guide { Guide }
import ./scope { Scope }

pub view Workbench() {
  <main class="workbench">
    <Guide/>
    <div class="scopes">
      <HiddenScope/>
      <OwnScope/>
    </div>
    <div class="instruments">
      <Filters/>
      <Camera/>
    </div>
    <Builder/>
  </main>
}

view HiddenScope() {
  live caption = match visit.game.snapshots.find(bench.setting) {
    some(index) => "snapshot {index + 1}"
    none => "no snapshot at these angles"
  }

  <figure id="hidden">
    <figcaption><h2>"Hidden stack"</h2><small>{@caption}</small></figcaption>
    <Scope
      label="The hidden stack"
      look={visit.game.snapshot_at(bench.setting)}
      stroke={:only_chooses}
    />
  </figure>
}

view OwnScope() {
  <figure id="own">
    <figcaption><h2>"Your stack"</h2><small>"live, in the same light"</small></figcaption>
    <Scope
      label="Your stack"
      look={visit.game.own_look(bench.pose)}
      stroke={:combs_grain}
      grain={bench.flake.grain}
    />
  </figure>
}
