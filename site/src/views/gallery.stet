// The row of windows in the header. Each is a number until it has been unveiled.
import browser
import ../bench
import ../paint/drawing { fresh_pen }
import ../paint/rose { paint_medallion }
import ../rules/picture { Picture }
import ../rules/shape { stage_radius }
import ../rules/stack { brightest_setting, look_of }
import ../visit
import ./veil { StarRow }

pub view Gallery() {
  <nav class="gallery" aria-label="Windows">
    for picture in Picture.all {
      is_open = picture == visit.picture and not visit.is_in_studio
      <div>
        <button
          class="plain"
          aria-label="Window {picture.number()}"
          aria-pressed={is_open}
          on.click={if not is_open { bench.open(picture) }}
        >
          if visit.album.game(picture).is_unveiled {
            <Miniature picture={picture}/>
          } else {
            "{picture.number()}"
          }
        </button>
        <StarRow stars={visit.album.best(picture)}/>
      </div>
    }
  </nav>
}

view Miniature(picture: Picture) {
  var canvas: HTMLCanvasElement? = none
  live flakes = visit.album.game(picture).stack

  task repaint {
    restart on @canvas is none, @flakes

    pen = fresh_pen(@canvas else return, stage_radius) else return
    look = look_of(:ours(picture), @flakes, brightest_setting(@flakes).pose())
    paint_medallion(pen, picture, @flakes, look)
  }

  <canvas width="108" height="108" on.mount={@canvas = element}></canvas>
}
