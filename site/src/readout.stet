// Says what's under each flier, since they hide it on the map. It follows the move that's
// previewed.
import icons { Icon }
import ./aim
import ./choice { Choice }
import ./game
import ./geese
import ./pinning
import ./scenery { Tile }
import ./stick { Square, Stick }
import ./words

pub view Readout() {
  live stick: Stick? = if aim.tried is some(choice) {
    choice.stick()
  } else if geese.picked is not none {
    none
  } else {
    game.stretch?.stick_after(geese.beat_number)
  }

  <div class="readout">
    <Below
      name="Saffron"
      square={if @stick is none { geese.picked } else { @stick?.saffron }}
      class="saffron"
    />
    <Below name="Turtle" square={@stick?.turtle()} class="turtle"/>
    <Below name="Indigo" square={@stick?.indigo} class="indigo"/>
    if aim.tried is some(choice) and aim.is_tapped {
      <TapButtons choice={choice}/>
    } else if aim.tried is some(:move(way, _, beat)) {
      <p>"{words.deed(beat, way)}."</p>
    } else if geese.is_placing and geese.picked is none {
      <p>"Pick any square for Saffron."</p>
    } else if geese.is_placing or not geese.move_options.is_empty() {
      <p class="for-mouse">"Click a ring to pin it. Right-click to cross it out."</p>
      <p class="for-touch">"Tap a ring to try it."</p>
    }
  </div>
}

view Below(name: Str, square: Square?, ...div) {
  live land = game.puzzle.clues.land
  live below = square.map(it => "over {words.ground_name(@land.at(it))} at {it.name()}")

  <div role="img" aria-label="{name} {@below else "isn’t placed"}" ...>
    if square is some(known) {
      <Tile ground={@land.at(known)}/>
    } else {
      <span class="fog"><Icon name={icons.cloud_fog}/></span>
    }
    <span><small>{name}</small>{square?.name() else "?"}</span>
  </div>
}

// A finger can't hover or right-click, so it gets buttons.
view TapButtons(choice: Choice) {
  live is_crossed = choice.is_crossed(game.work)

  <span class="choices">
    <button on.click={pinning.toggle_cross(choice)}>
      if @is_crossed { "Rub out" } else { "Cross out" }
    </button>
    <button class="primary" disabled={@is_crossed} on.click={pinning.pin(choice)}>"Pin"</button>
  </span>
}
