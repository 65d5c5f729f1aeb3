import ./scenery { Scenery }

view Page() {
  <main class="dark">
    <header><h1>"Silk Across the Clearing"</h1></header>
    <div class="stage"><Scenery place={:hazel} gloom={0.0}/></div>
  </main>
}
