// The screen that shows a finished window.
import browser
import icons { Icon }
import widgets/toasts
import ../bench
import ../paint/drawing { fresh_pen, resize }
import ../paint/rose { paint_rose, rose_radius }
import ../rules/picture { Picture }
import ../rules/stack { brightest_setting }
import ../visit
import ./easel { easel }
import ./filters { Filters }
import ./veil { StarRow }

table lesson(picture: Picture) -> Str {
  :sailboat    => "There's no dye in these sails. Mica splits light into two waves and holds one back. The top filter brings them together, and some colors cancel out. You see what's left."
  :tulip       => "Switch off “Turn together”, and line the top filter up with the bottom one. Every petal takes its opposite color, which is just the light that was blocked before."
  :fish        => "Geologists use a test flake just as you did. They slide one into a microscope and watch which way the colors shift, to help name the minerals in a slice of rock."
  :butterfly   => "The Victorians made butterflies and flowers like this from slivers of mica and gypsum. Their slides looked blank until they went between polarizing prisms."
  :hummingbird => "A real hummingbird's flash comes from waves that cancel too, in thin layers inside its feathers. So do the colors of a soap bubble."
  :peacock     => "Try it at home. Stick layers of clear packing tape on a glass, hold it in front of a white laptop screen, and look through polarized sunglasses."
}

const picture_pixels = 1400

fn paint_window(canvas: HTMLCanvasElement) {
  pen = fresh_pen(canvas, rose_radius) else return
  paint_rose(pen, visit.puzzle, visit.game.stack, visit.game.own_look(bench.pose))
}

// The canvas on the screen may have been wiped, so this paints another. One that's to be read
// frequently is kept off the GPU.
fn window_as_png() -> Blob? {
  canvas = document.create_element("canvas")
  resize(canvas, picture_pixels)
  pen = try canvas.get_context("2d", will_read_frequently: true)
  paint_window(canvas)

  // A browser that can't draw leaves the canvas clear, and says nothing.
  middle = pen.get_image_data(picture_pixels / 2, picture_pixels / 2, 1, 1) catch _ { return none }
  if middle.data.list() is [_, _, _, 255] { await canvas.blob("image/png") } else { none }
}

// The name and the picture are both taken before any wait, since the visitor may go on meanwhile.
fn save_picture() {
  name: Text = if visit.opened is :ours(picture) { picture.name } else { "window-{visit.number}" }
  png = await window_as_png() else {
    toasts.show(
      "The picture couldn't be saved. Try again in a moment.",
      kind: :error,
      duration: 15s,
    )
    return
  }

  Files.download(File([png], "mica-{name}.png"))
}

pub view Unveiled() {
  live stand = easel()

  task light_up { bench.go_to(brightest_setting(visit.game.stack)) }

  task repaint {
    restart on @stand.blanks, bench.pose, visit.game.stack

    paint_window(@stand.canvas else return)
  }

  <main class="unveiled">
    <div class="rose">
      <canvas
        width={picture_pixels}
        height={picture_pixels}
        role="img"
        aria-label="Your stack as a stained-glass window"
        on.mount={@stand.hold(element)}
      ></canvas>
    </div>
    <section class="plaque">
      <p class="eyebrow">"Window {visit.number} of {visit.album.windows().size}, unveiled"</p>
      <h2 tabindex="-1" autofocus>{visit.puzzle.title()}</h2>
      <div class="row">
        <StarRow stars={visit.game.stars()}/>
        <span>
          "{visit.game.snapshots.size.with_noun("snapshot", "snapshots")}, {(visit.game.misses + 1).with_noun("try", "tries")}"
        </span>
      </div>
      <p class="lesson">
        match visit.opened {
          :ours(picture) => "{lesson(picture)}"
          :made(
            _
          ) => "A visitor made this window from nothing but clear mica. Start it over to veil it for the next player."
        }
      </p>
      <Filters/>
      <div class="row">
        <button aria-pressed={bench.is_spinning} on.click={bench.spin(not bench.is_spinning)}>
          <Icon name={if bench.is_spinning { icons.pause } else { icons.play }}/>"Spin the filters"
        </button>
        <button on.click={await save_picture()}>
          <Icon name={icons.download}/>"Save the picture"
        </button>
      </div>
      if visit.album.next_after(visit.opened) is some(next)
          and visit.album.number(next) is some(number) {
        <button class="primary onward" on.click={bench.open(:window(next))}>
          "Go on to window {number}"<Icon name={icons.arrow_right}/>
        </button>
      } else {
        <p>
          "You've unveiled every window."
          if visit.opened is :ours(_) { " Start one over, and it's dealt in new colors." }
        </p>
      }
    </section>
  </main>
}
