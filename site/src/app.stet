// Two Geese and a Stick. This file lays out the page.
import site
import widgets/dialog
import widgets/toasts
import ./board { Board }
import ./commentary { Commentary }
import ./controls { Controls }
import ./finale { Finale }
import ./game
import ./keys
import ./masthead { Masthead }
import ./narrator { Narrator }
import ./readout { Readout }

// The built page works from any folder.
const config = site.Config { base: "./" }

view Page() {
  <div class="page" on.keydown={keys.press(event)}>
    <Masthead/>
    <main>
      <Board/>
      <div class="panel">
        <Narrator/>
        <Commentary/>
        if game.is_solved { <Finale/> } else { <Readout/> }
        <Controls/>
      </div>
    </main>
    <dialog.ConfirmDialog/>
    <toasts.ToastList/>
  </div>
}
