// Colors in Clear Mica: find each flake's thickness and grain from its colors between filters.
import icons { Icon }
import widgets/dialog
import widgets/toasts
import widgets/tooltips
import ./bench
import ./rules/game { WindowId }
import ./views/gallery { Gallery }
import ./views/help { Help }
import ./views/made_tools { MadeWindowTools }
import ./views/notices { Notices }
import ./views/sharing { BrowserCopier, Copier }
import ./views/studio { Studio }
import ./views/unveiled { Unveiled }
import ./views/workbench { Workbench }
import ./visit

with Copier = BrowserCopier {}

// Nothing on the page gives up a draft for a copy without a yes.
claim before visit.copy_to_studio(_, given_up) { given_up is none or dialog.confirm returned true }

fn ask_to_start_over(id: WindowId) {
  (detail, accept) = match id {
    :ours(_) => (
      "You'll get a different hidden stack and all of your snapshots back. The stack that you've built here goes, but your stars stay.",
      "Deal a new stack",
    )
    :made(_) => (
      "It's veiled afresh for the next player, with the same hidden stack. Its best stars stay.",
      "Veil it again",
    )
  }

  if await dialog.confirm("Start this window over?", detail: detail, accept: accept) {
    bench.start_over(id)
  }
}

view OpenWindow(id: WindowId) {
  if id is :made(design) { <MadeWindowTools design={design}/> }
  if visit.game.is_unveiled { <Unveiled/> } else { <Workbench/> }
}

view Page() {
  var shows_help = false

  // On a phone, the button that leads to a new screen is far below that screen's picture.
  task scroll_to_top {
    restart on visit.here, visit.opened, visit.game.is_unveiled

    await next_draw()
    Window.scroll_to("exhibit")
  }

  <div id="exhibit" class="exhibit">
    <header>
      <h1>"Colors in Clear Mica"</h1>
      <Gallery/>
      <div class="tools">
        <button
          class="ghost"
          aria-label="Make a window"
          aria-pressed={visit.here == :studio}
          on.click={if visit.here != :studio { bench.open(:studio) }}
        >
          <Icon name={icons.paintbrush}/><span class="wide-only">"Make a window"</span>
        </button>
        <button class="ghost" aria-label="How it works" on.click={@shows_help = true}>
          <Icon name={icons.book_open}/><span class="wide-only">"How it works"</span>
        </button>
        if visit.here is :window(id) and visit.game.can_start_over() {
          <button class="ghost" aria-label="Start over" on.click={await ask_to_start_over(copy id)}>
            <Icon name={icons.shuffle}/><span class="wide-only">"Start over"</span>
          </button>
        }
      </div>
    </header>
    <Notices/>
    match visit.here {
      :window(id) => <OpenWindow key={id} id={id}/>
      :studio => <Studio/>
    }
    if @shows_help { <Help on.close={@shows_help = false}/> }
    <dialog.ConfirmDialog/>
    <toasts.ToastList/>
    <tooltips.Tooltips/>
  </div>
}
