import ./plan/board { Board }

view Page() {
  <div class="app">
    <header class="bar"><h1>"Scene Sketch"</h1></header>
    <main class="desk"><Board/></main>
  </div>
}
