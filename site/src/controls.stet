// The buttons under the commentary.
import icons { Icon }
import ./attempt { Notes }
import ./game
import ./geese
import ./hinting
import ./pinning
import ./words

pub view Controls() {
  <div class="controls">
    <button disabled={not geese.can_go_back} on.click={geese.go_back()}>
      <Icon name={icons.undo_2}/>"Back"
    </button>
    <button disabled={not geese.can_go_forward} on.click={geese.go_forward()}>
      <Icon name={icons.redo_2}/>"Forward"
    </button>
    <button
      disabled={geese.current_pin is none}
      on.keydown.enter={if event.repeat { event.prevent_default() }}
      on.click={pinning.back_out()}
    >
      <Icon name={icons.octagon_x}/>"Dead end"
    </button>
    <button disabled={game.is_solved} on.click={hinting.take_hint()}>
      <Icon name={icons.lightbulb}/>"Hint"
    </button>
    <p class="tally">{words.tally(game.work.grumbles, game.work.hints)}</p>
    <button
      class="ghost icon"
      aria-label="Start over"
      title="Start over"
      disabled={game.work.notes() == Notes {}}
      on.click={await pinning.start_over()}
    >
      <Icon name={icons.eraser}/>
    </button>
  </div>
}
