import ./views/board { Board }
import ./views/toolbox { Toolbox }

view Page() {
  <main class="workshop dark">
    <header>
      <h1>"The " <em>"Suspicious"</em> " Gear Pen"</h1>
    </header>
    <Board/>
    <Toolbox/>
  </main>
}
