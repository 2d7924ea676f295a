// How the visitor's flakes measure up to the snapshots.
import icons { Icon }
import ../bench
import ../rules/color { Color }
import ../rules/evidence { Comparison, Fit }
import ../rules/lettering { letter }
import ../visit

pub view Swatch(color: Color) {
  <span
    class="swatch"
    data-tip={color.name()}
    style.background-color="rgb({color.red} {color.green} {color.blue})"
  ></span>
}

pub view FitMark(fit: Fit) {
  <span class="fit" data-fit={fit.name} role="img" aria-label={fit.label} data-tip={fit.label}>
    match fit {
      :unseen => {}
      :differs => "≠"
      :clashes => <Icon name={icons.rotate_ccw}/>
      :possible => "?"
      :in_doubt => "90?"
      :pinned => <Icon name={icons.check}/>
    }
  </span>
}

pub view SideBySide() {
  <div>
    <h3>"Flake {letter(bench.chosen)} in each snapshot"</h3>
    <div class="side-by-side">
      if visit.evidence.comparisons.is_empty() {
        <p class="note">
          "Take a snapshot, and the hidden flake's color appears here, next to yours."
        </p>
      } else {
        <div class="pair" aria-hidden="true">
          <span></span><span>"Hidden"</span><span>"Yours"</span>
        </div>
        for index, shot in visit.evidence.comparisons key index {
          <Pair number={index + 1} shot={shot}/>
        }
      }
    </div>
  </div>
}

view Pair(number: Int, shot: Comparison) {
  hidden = shot.hidden.panes[bench.chosen]
  own = shot.own.panes[bench.chosen]
  verdict = if hidden == own { "the same" } else { "not the same" }

  <button
    class="plain pair"
    class.same={hidden == own}
    aria-label="In snapshot {number}, hidden is {hidden.name()} and yours is {own.name()}: {verdict}"
    data-tip="Hidden is {hidden.name()}, and yours is {own.name()}"
    aria-pressed={shot.setting == bench.setting}
    on.click={bench.go_to(shot.setting)}
  >
    <span>"{number}"</span>
    <Swatch color={hidden}/>
    <Swatch color={own}/>
    <b>
      if hidden == own { "=" } else { "≠" }
    </b>
  </button>
}
