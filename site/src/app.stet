// Two Geese and a Stick. This file lays out the page.
import ./board { Board }
import ./commentary { Commentary }
import ./controls { Controls }
import ./keys
import ./narrator { Narrator }
import ./readout { Readout }

view Page() {
  <div class="page" on.keydown={keys.press(event)}>
    <header>
      <h1>"Two Geese " <em>"and a"</em> " Stick"</h1>
    </header>
    <main>
      <Board/>
      <div class="panel">
        <Narrator/>
        <div class="log"><Commentary/></div>
        <Readout/>
        <Controls/>
      </div>
    </main>
  </div>
}
