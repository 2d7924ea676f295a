import ./views/unveiled { Unveiled }
import ./views/workbench { Workbench }
import ./visit

view Page() {
  <div class="exhibit">
    <header><h1>"Colors in Clear Mica"</h1></header>
    if visit.game.is_unveiled { <Unveiled/> } else { <Workbench/> }
  </div>
}
