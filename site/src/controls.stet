// The buttons under the commentary.
import icons { Icon }
import widgets/dialog
import ./attempt { Notes }
import ./game
import ./words

pub view Controls() {
  <div class="controls">
    <button disabled={not game.can_go_back} on.click={game.go_back()}>
      <Icon name={icons.undo_2}/>"Back"
    </button>
    <button disabled={not game.can_go_forward} on.click={game.go_forward()}>
      <Icon name={icons.redo_2}/>"Forward"
    </button>
    <button
      disabled={not game.can_back_out}
      on.keydown.enter={if event.repeat { event.prevent_default() }}
      on.click={game.back_out()}
    >
      <Icon name={icons.octagon_x}/>"Dead end"
    </button>
    <button disabled={game.is_solved} on.click={game.take_hint()}>
      <Icon name={icons.lightbulb}/>"Hint"
    </button>
    <p class="tally">{words.tally(game.work.grumbles, game.work.hints)}</p>
    <button
      class="ghost icon"
      aria-label="Start over"
      title="Start over"
      disabled={game.work.notes() == Notes {}}
      on.click={await ask_to_start_over()}
    >
      <Icon name={icons.eraser}/>
    </button>
  </div>
}

fn ask_to_start_over() {
  is_sure = await dialog.confirm(
    "Start this puzzle over?",
    detail: "Its pins, crosses, grumbles and hints will all be cleared.",
    accept: "Clear it",
    is_destructive: true,
  )

  if is_sure { game.start_over() }
}
