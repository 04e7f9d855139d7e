// The buttons under the commentary.
import icons { Icon }
import ./game
import ./words

pub view Controls() {
  <div class="controls">
    <button disabled={game.at == 0} on.click={game.go_to(game.at - 1)}>
      <Icon name={icons.undo_2}/>"Back"
    </button>
    <button disabled={game.at == game.work.pinned.size} on.click={game.go_to(game.at + 1)}>
      <Icon name={icons.redo_2}/>"Forward"
    </button>
    <button disabled={game.is_solved} on.click={game.take_hint()}>
      <Icon name={icons.lightbulb}/>"Hint"
    </button>
    <p class="tally">{words.tally(game.work.grumbles, game.work.hints)}</p>
  </div>
}
