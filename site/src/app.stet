import ./charts/logger { Logger }
import ./scene/scene { Scene }
import ./toolbar { Toolbar }

view Page() {
  <div class="app">
    <header class="masthead"><h1>"Balancing the Radiators"</h1></header>
    <main class="workbench">
      <div class="site"><Toolbar/><Scene/></div>
      <aside><Logger/></aside>
    </main>
  </div>
}
