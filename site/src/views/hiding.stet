// The button that hides a draft, and the questions that it asks.
import icons { Icon }
import widgets/dialog
import ../arrivals
import ../rules/puzzle { SnapshotLimit, least_snapshots, most_snapshots }
import ../rules/shelf { Refusal }
import ../visit

pub view HideButton(is_ready: Bool) {
  var is_asking = false

  // Another tab may crowd a flake while the questions are up.
  task stop_asking {
    run while not is_ready

    @is_asking = false
  }

  <div class="veil">
    <button class="lift primary" disabled={not is_ready} on.click={@is_asking = true}>
      <Icon name={icons.gift}/>"Hide it for a friend"
    </button>
  </div>
  if @is_asking { <Questions on.close={@is_asking = false}/> }
}

view Questions(on.close) {
  var title = ""
  var snapshot_limit: SnapshotLimit = 4

  // There's no need to think of a title before hearing this.
  var refusal = if visit.album.made.is_full() { some(Refusal.full) } else { none }

  fn hide() {
    arrivals.hide_draft(@title, @snapshot_limit) catch refused { @refusal = refused }
  }

  <dialog.Dialog aria-label="Hide your window" on.close={on.close()}>
    <h2>"Hide your window"</h2>
    <form on.submit={hide()}>
      <label>
        "Title"
        <input aria-label="Title" autocomplete="off" autofocus value={edit @title}/>
        <small>"Your friend sees it once the veil lifts."</small>
      </label>
      <label>
        "Snapshots"
        <select aria-label="Snapshots" value={edit @snapshot_limit}>
          for count in least_snapshots..=most_snapshots {
            <option value="{count}">"{count}"</option>
          }
        </select>
        <small>"Three are always enough, but more are kinder."</small>
      </label>
      if @refusal is some(refusal) { <p class="alert warning" role="alert">{refusal.words}</p> }
      <footer>
        <button type="button" on.click={on.close()}>"Cancel"</button>
        <button class="primary">"Hide it"</button>
      </footer>
    </form>
  </dialog.Dialog>
}
