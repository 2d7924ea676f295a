// The panel where the visitor chooses a flake, and gives it a thickness and a grain.
import icons { Icon }
import ../bench
import ../rules/angle { Angle, turned }
import ../rules/color { Color }
import ../rules/evidence { Fit }
import ../rules/lettering { letter }
import ../rules/optics { Flake, Setting, Sheets, color_of, max_sheets }
import ../visit
import ./comparison { FitMark, SideBySide, Swatch }
import ./filters { AngleSlider }
import ./veil { Veil }

pub view Builder() {
  <section class="builder" aria-label="Build your stack">
    <FlakeChooser fits={visit.evidence.fits}/>
    <ThicknessChart/>
    <GrainControls/>
    <SideBySide/>
    <Veil/>
  </section>
}

// A draft has nothing to be compared with, and so has no fits.
pub view FlakeChooser(fits: [Fit] = []) {
  <fieldset>
    <legend>"Your flakes"</legend>
    <div class="flakes">
      for index, flake in visit.stack key index {
        <button class="flake" aria-pressed={index == bench.chosen} on.click={bench.choose(index)}>
          <b>{letter(index)}</b>
          <small>
            <span>{flake.sheets.with_noun("sheet", "sheets")}</span>
            <span>"{flake.grain}°"</span>
          </small>
          if fits.get(index) is some(fit) { <FitMark fit={fit}/> }
        </button>
      }
    </div>
  </fieldset>
}

pub view ThicknessChart() {
  <fieldset>
    <legend>"Sheets in flake {letter(bench.chosen)}"</legend>
    <div class="chart">
      for sheets in 1..=max_sheets {
        <button
          class="plain"
          aria-label={sheets.with_noun("sheet", "sheets")}
          data-tip={shades_of(sheets).map(color => color.name()).join(", ")}
          aria-pressed={sheets == bench.flake.sheets}
          on.click={bench.set_sheets(sheets)}
        >
          <Shades sheets={sheets}/>"{sheets}"
        </button>
      }
    </div>
    <p class="note">"Colors between crossed filters, bright to dim."</p>
  </fieldset>
}

const bright_to_dim: List<Angle> = [45, 30, 15]

fn shades_of(sheets: Sheets) -> List<Color> {
  bright_to_dim.map(grain => color_of([Flake { sheets, grain }], Setting {}.pose()))
}

view Shades(sheets: Sheets) {
  <span class="shades">
    for index, color in shades_of(sheets) key index { <Swatch color={color}/> }
  </span>
}

pub view GrainControls() {
  <div class="grain">
    // Each flake gets a new slider, which ends any drag of the last one's.
    <AngleSlider
      key={bench.chosen}
      label="Grain of {letter(bench.chosen)}"
      angle={bench.flake.grain}
      on.turn={bench.set_grain(bench.chosen, value)}
    />
    <button
      class="small"
      aria-label="Turn the grain 90°"
      on.click={bench.set_grain(bench.chosen, turned(bench.flake.grain, 90))}
    >
      <Icon name={icons.rotate_ccw}/>"90°"
    </button>
  </div>
}
