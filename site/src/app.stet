import ./views/board { Board }

view Page() {
  <main class="workshop dark">
    <header>
      <h1>"The " <em>"Suspicious"</em> " Gear Pen"</h1>
    </header>
    <Board/>
  </main>
}
