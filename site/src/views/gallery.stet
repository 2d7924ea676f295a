// The row of windows in the header. Each is a number until it has been unveiled.
import browser
import ../bench
import ../paint/drawing { fresh_pen }
import ../paint/rose { paint_medallion }
import ../rules/optics { Flake }
import ../rules/puzzle { Puzzle }
import ../rules/shape { stage_radius }
import ../rules/stack { brightest_setting, look_of }
import ../visit
import ./easel { easel }
import ./veil { StarRow }

pub view Gallery() {
  <nav class="gallery" aria-label="Windows">
    for index, id in visit.album.windows() key id {
      progress = visit.album.progress(id) else continue
      is_open = visit.here == :window(id)
      <div>
        <button
          class="plain"
          aria-label="Window {index + 1}"
          aria-pressed={is_open}
          on.click={if not is_open { bench.open(:window(id)) }}
        >
          if progress.game.is_unveiled {
            <Miniature puzzle={progress.game.puzzle} flakes={progress.game.stack}/>
          } else {
            "{index + 1}"
          }
        </button>
        <StarRow stars={progress.best}/>
      </div>
    }
  </nav>
}

view Miniature(puzzle: Puzzle, flakes: [Flake]) {
  live stand = easel()

  task repaint {
    restart on @stand.blanks, flakes

    pen = fresh_pen(@stand.canvas else return, stage_radius) else return
    look = look_of(puzzle, flakes, brightest_setting(flakes).pose())
    paint_medallion(pen, puzzle, flakes, look)
  }

  <canvas width="108" height="108" on.mount={@stand.hold(element)}></canvas>
}
