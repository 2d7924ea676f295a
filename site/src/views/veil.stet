// The button that tries the veil, and what comes of a miss.
import icons { Icon }
import ../rules/game { Stars, max_stars }
import ../rules/layout { Pane }
import ../rules/lettering { letters }
import ../visit

// High contrast has no dim color, so there the missing stars are hollow instead.
pub view StarRow(stars: Stars) {
  <span class="stars" role="img" aria-label="{stars} of {max_stars} stars">
    {"★".repeat(stars)}
    <span class="dim">{"★".repeat(max_stars - stars)}</span>
    <span class="hollow">{"☆".repeat(max_stars - stars)}</span>
  </span>
}

fn hint_in_words(hint: [Pane]) -> Text? {
  first = try hint.first()
  named = letters(hint.flat_map(pane => pane.flakes))
  if first.flakes.size > 1 {
    "Look again at where {named} overlap."
  } else {
    "Look again at {named}."
  }
}

pub view Veil() {
  live is_repeat = visit.game.was_just_refused()

  <div class="veil">
    if hint_in_words(visit.evidence.hint) is some(hint) {
      <p role="alert">"Try {visit.game.misses} didn't lift the veil. {hint}"</p>
    }
    if @is_repeat and visit.game.last_miss != visit.game.stack {
      <p role="status">"Every test shows this stack just like your last try."</p>
    }
    <button
      class="lift"
      class.primary={visit.evidence.is_conclusive()}
      disabled={@is_repeat}
      on.click={visit.play(:unveil)}
    >
      <Icon name={icons.sparkles}/>"Lift the veil"
    </button>
    <p class="note">
      "Worth " <StarRow stars={visit.game.stars_at_stake()}/>
      if visit.game.stars_at_stake() > 1 { " A miss costs a star." }
    </p>
  </div>
}
