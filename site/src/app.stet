import ./views/workbench { Workbench }

view Page() {
  <div class="exhibit">
    <header><h1>"Colors in Clear Mica"</h1></header>
    <Workbench/>
  </div>
}
