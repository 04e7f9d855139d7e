// The buttons on the map. There's one on each square that a goose could fly to next.
import icons { Icon }
import ./arrows { GlideArrow, SwingArrow }
import ./game
import ./remark { Beat }
import ./stick { Goose, Move }
import ./words

pub view Targets() {
  <div
    class="targets"
    class.trying={game.tapped is not none}
    role="group"
    aria-label="Moves"
    tabindex="-1"
  >
    for beat in game.options key (game.at, beat.move) {
      for goose in Goose.all if beat.move.takes(goose) { <Target beat={beat} goose={goose}/> }
    }
  </div>
}

// A move that would leave the map has no ring, and then this does nothing.
pub fn focus(move: Move) {
  if not game.options.any(beat => beat.move == move) { return }
  goose = if move.takes(:saffron) { Goose.saffron } else { Goose.indigo }
  Window.focus("ring-{goose.name}-{number_of(move)}")
  game.point_at(move)
}

fn number_of(move: Move) -> Int {
  stick.all_moves.find(move) else panic("every move is listed")
}

type Press = mouse | finger | key

view Target(beat: Beat, goose: Goose) {
  var press = Press.mouse
  live square = beat.stick.goose(goose)
  live is_crossed = game.work.is_crossed(:forward, game.step, beat.move)
  live ground = words.ground_name(game.puzzle.clues.land.at(@square))

  fn activate() {
    match @press {
      :mouse => game.pin(beat.move)
      :finger => game.tap(beat.move)

      // The mouse may have gone on to try another ring, and left the focus here.
      :key => game.pin(game.aimed?.move else beat.move)
    }

    @press = :mouse
  }

  // The keys act on the move that's previewed, and on this one if none is.
  fn hear_key() {
    @press = :key
    if game.aimed is none { game.point_at(beat.move) }
  }

  <button
    id="ring-{goose.name}-{number_of(beat.move)}"
    class="plain target {goose.name}"
    class.crossed={@is_crossed}
    class.aimed={game.aimed == beat}
    style.grid-column="{@square.x + 1}"
    style.grid-row="{@square.y + 1}"
    aria-label="{goose.title} to {@square.name()}"
    aria-description="Over {@ground}. {words.deed(beat)}.{if @is_crossed { " Crossed out." } else { "" }}"
    on.keydown={hear_key()}
    on.pointerdown={@press = if event.touch { :finger } else { :mouse }}
    on.pointerenter={if not event.touch { game.point_at(beat.move) }}
    on.pointerleave={game.look_away()}
    on.focus={if game.tapped != beat.move { game.point_at(beat.move) }}
    on.blur={game.look_away()}
    on.click={activate()}
    on.contextmenu.prevent={game.toggle_cross(beat.move)}
  >
    if @is_crossed {
      <span class="mark cross"><Icon name={icons.x}/></span>
    } else {
      <Arrow move={beat.move}/>
    }
  </button>
}

view Arrow(move: Move) {
  match move {
    :glide(direction) => <span class="mark {direction.name}">
      <GlideArrow direction={direction}/>
    </span>
    :swing(_, spin) => <span class="mark"><SwingArrow spin={spin}/></span>
  }
}
