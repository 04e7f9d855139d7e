// Two Geese and a Stick. This file lays out the page.
import site
import widgets/dialog
import widgets/toasts
import ./aim
import ./attempt
import ./board { Board }
import ./change
import ./commentary { Commentary }
import ./controls { Controls }
import ./ends { Ends }
import ./finale { Finale }
import ./game
import ./hint
import ./hinting
import ./keys
import ./masthead { Masthead }
import ./narrator { Narrator }
import ./pinning
import ./place_hint
import ./readout { Readout }

// The built page works from any folder.
const config = site.Config { base: "./" }

// A pin counts as agreed to only after a yes, and no other code on the page can make one.
claim before change.Change.apply(_, _, is_agreed) { not is_agreed or dialog.confirm returned true }

claim never uses attempt.Attempt.pin_move except [
  change.Change.apply,
  attempt.resume,
  hint.Hint.apply,
]

claim never uses attempt.Attempt.pin_place except [change.Change.apply, place_hint.PlaceHint.apply]

// The same goes for a cross that takes back pins.
claim before attempt.Attempt.set_move_crossed(is_agreed: is_agreed) {
  not is_agreed or dialog.confirm returned true
}

claim before attempt.Attempt.set_place_crossed(is_agreed: is_agreed) {
  not is_agreed or dialog.confirm returned true
}

// Backing out is free, since only a refused pin or a hint can add to the tally.
claim never uses attempt.Attempt.count_grumble except [pinning.pin]
claim never uses attempt.Attempt.count_hint except [hinting.take_hint]

view Page() {
  <div
    class="page"
    on.keydown={keys.press(event)}
    on.pointerdown={aim.hear_pointer_down(event.handle)}
    on.focusin={aim.hear_focus(event.handle)}
  >
    <Masthead/>
    <main>
      <Board/>
      <div class="panel">
        <Narrator/>
        <div class="clues">
          if game.is_unsolved_fog { <Ends/> }
          <Commentary/>
        </div>
        if game.is_solved { <Finale/> } else { <Readout/> }
        <Controls/>
      </div>
    </main>
    <dialog.ConfirmDialog/>
    <toasts.ToastList/>
  </div>
}
