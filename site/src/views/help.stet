// The placard that explains the exhibit.
import widgets/dialog
import ../rules/evidence { Fit }
import ./comparison { FitMark }

pub view Help(on.close) {
  <dialog.Dialog class="help" aria-label="How it works" on.close={on.close()}>
    <h2 tabindex="-1" autofocus>"How it works"</h2>
    <LightPath/>
    <p>
      "A polarizing filter passes light that vibrates in one direction, so two at right angles, or "
      <i>"crossed"</i>
      ", pass none. Mica changes the vibration by a different amount for each color, and lets some through."
    </p>
    <dl>
      <Clue title="Color gives the thickness">
        "Between crossed filters, each number of sheets has its own color. Read a flake beside its letter, where it lies alone."
      </Clue>
      <Clue title="Darkness gives the grain">
        "A flake goes black when its grain lines up with either crossed filter. It's brightest halfway between them."
      </Clue>
      <Clue title="The test flake says which way">
        "From window 3, it moves a color one sheet up the chart if the grains run together, and one down if they cross."
      </Clue>
      <Clue title="What looks the same counts">
        "The veil lifts if no test in the window could tell your stack from the hidden one, even where flakes overlap."
      </Clue>
    </dl>
    <p class="row">
      for fit in Fit.all {
        if fit != :unseen {
          <span class="legend"><FitMark fit={fit}/>{fit.label}</span>
        }
      }
    </p>
    <p>
      "“Make a window” opens the studio, where you arrange flakes of your own and hide them for a friend. "
      "Share the window with “Copy the link”. "
      "Once a made window is unveiled, “Copy to the studio” makes its flakes your draft, to mend or to vary."
    </p>
    <footer><button class="primary" on.click={on.close()}>"Back to the mica"</button></footer>
  </dialog.Dialog>
}

view Clue(title: Str, children: view()) {
  <div><dt>{title}</dt><dd>children()</dd></div>
}

view LightPath() {
  <svg
    viewBox="0 0 520 104"
    role="img"
    aria-label="White light passes a filter, the mica, the test flake and another filter, and comes out colored"
  >
    <path d="M40 42 H410" stroke="#fff8e8" stroke-width="12" opacity="0.75"/>
    <path d="M410 36 H490 V28 L512 42 L490 56 V48 H410 Z" fill="#fb61be"/>
    <circle cx="34" cy="42" r="20" fill="#fff8e8"/>
    <g stroke="#e3b766" stroke-width="2">
      <ellipse cx="128" cy="42" rx="20" ry="36" fill="#332d27"/>
      <path d="M113 18 h30 M109 30 h38 M108 42 h40 M109 54 h38 M113 66 h30"/>
    </g>
    <path d="M204 22 l22 -16 l14 16 v38 l-20 18 l-16 -16 Z" fill="#ffffff30" stroke="#fff8e8"/>
    <path
      d="M300 22 l32 -10 v50 l-32 10 Z"
      fill="#f0a3c840"
      stroke="#f0a3c8"
      stroke-dasharray="4 3"
    />
    <g stroke="#8fcfdd" stroke-width="2">
      <ellipse cx="410" cy="42" rx="20" ry="36" fill="#253039"/>
      <path d="M398 14 v56 M406 7 v70 M414 7 v70 M422 14 v56"/>
    </g>
    for index, name in ["Lamp", "Bottom filter", "Mica", "Test flake", "Top filter"] key index {
      <text x={34 + 94 * index} y="99">{name}</text>
    }
  </svg>
}
