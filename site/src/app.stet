import ./scene/scene { Scene }

view Page() {
  <div class="app">
    <header class="masthead"><h1>"Balancing the Radiators"</h1></header>
    <main><Scene/></main>
  </div>
}
