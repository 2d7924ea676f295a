// The messages under the header, which stay until they're dismissed.
import ../arrivals
import ../keeper { Loss }

var loss: Loss? = none

task watch_for_loss {
  run while keeper.loss is some(found)

  tell_of(found)
}

// The keeper forgets a loss at the next save, which a link may make at once. That ends the task,
// but not this.
action tell_of(found: Loss) {
  restart if running

  // A screen reader may skip an alert that's there from the start.
  await next_draw()
  @loss = found
}

pub view Notices() {
  if @loss is some(loss) { <Notice words={loss.words} on.dismiss={@loss = none}/> }
  if arrivals.refusal is some(refusal) {
    <Notice words={refusal.words} on.dismiss={arrivals.dismiss_refusal()}/>
  }
}

view Notice(words: Str, on.dismiss) {
  <div class="alert warning notice">
    <span role="alert">{words}</span>
    <button class="ghost small" on.click={on.dismiss()}>"Dismiss"</button>
  </div>
}
