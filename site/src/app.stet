// Two Geese and a Stick. This file lays out the page.
import site
import ./board { Board }
import ./commentary { Commentary }
import ./controls { Controls }
import ./keys
import ./masthead { Masthead }
import ./narrator { Narrator }
import ./readout { Readout }

// The built page works from any folder.
const config = site.Config { base: "./" }

view Page() {
  <div class="page" on.keydown={keys.press(event)}>
    <Masthead/>
    <main>
      <Board/>
      <div class="panel">
        <Narrator/>
        <div class="log"><Commentary/></div>
        <Readout/>
        <Controls/>
      </div>
    </main>
  </div>
}
