// The buttons on the map. There's one on each square that a goose could fly to next.
import icons { Icon }
import ./aim
import ./arrows { GlideArrow, SwingArrow }
import ./choice { Choice }
import ./game
import ./geese
import ./pinning
import ./placing { Places }
import ./remark { Beat }
import ./stick { Goose, Move, Square }
import ./words

pub view Targets() {
  <div
    class="targets"
    class.trying={aim.is_tapped}
    role="group"
    aria-label={
      if geese.is_placing {
        "Places"
      } else if geese.way == :backward {
        "Steps back"
      } else {
        "Moves"
      }
    }
    tabindex="-1"
    on.pointermove={if press_of(event) == :mouse { aim.move_mouse() }}
  >
    if geese.is_placing { <Places/> }
    for beat in geese.move_options key (geese.way, geese.beat_number, beat.move) {
      for goose in Goose.all if beat.move.takes(goose) { <Target beat={beat} goose={goose}/> }
    }
  </div>
}

// A move that would leave the map has no ring, and then this does nothing.
pub fn focus(move: Move) {
  beat = geese.move_options.first_where(option => option.move == move) else return
  goose = if move.takes(:saffron) { Goose.saffron } else { Goose.indigo }
  Window.focus("ring-{goose.name}-{number_of(move)}")
  aim.point_at(geese.choice_of(beat))
}

fn number_of(move: Move) -> Int {
  stick.all_moves.find(move) else panic("every move is listed")
}

view Target(beat: Beat, goose: Goose) {
  live square = beat.stick.goose(goose)

  <Ring
    choice={geese.choice_of(beat)}
    goose={goose}
    square={@square}
    meaning={words.deed(beat, geese.way)}
    id="ring-{goose.name}-{number_of(beat.move)}"
    aria-label="{goose.title} {words.to_or_from(geese.way)} {@square.name()}"
  >
    <MoveMark move={beat.move}/>
  </Ring>
}

type Press = mouse | finger | key

// A pen works as a finger does, though it may hover too.
fn press_of(event: PointerEvent) -> Press {
  if event.touch or event.pen { :finger } else { :mouse }
}

// The children are its mark, which a cross replaces.
pub view Ring(
  choice: Choice,
  goose: Goose,
  square: Square,
  meaning: Str,
  children: view(),
  ...button,
) {
  var press = Press.mouse
  live is_crossed = choice.is_crossed(game.work)
  live ground = words.ground_name(game.puzzle.clues.land.at(square))

  fn activate() {
    match @press {
      :mouse => pinning.pin(choice)
      :finger => aim.tap(choice)

      // The mouse may have gone on to try another ring, and left the focus here.
      :key => pinning.pin(aim.tried else choice)
    }

    @press = :mouse
  }

  // The keys act on the ring that's previewed, and on this one if none is.
  fn hear_key() {
    @press = :key
    if aim.tried is none { aim.point_at(choice) }
  }

  <button
    class="plain target {goose.name}"
    class.crossed={@is_crossed}
    class.aimed={aim.tried == choice}
    style.grid-column="{square.x + 1}"
    style.grid-row="{square.y + 1}"
    aria-description="Over {@ground}. {meaning}.{if @is_crossed { " Crossed out." } else { "" }}"
    on.keydown={hear_key()}
    on.pointerdown={@press = press_of(event)}
    on.pointerenter={if not event.touch { aim.hover(choice) }}
    on.pointerleave={aim.look_away()}
    on.focus={if aim.tapped != choice { aim.point_at(choice) }}
    on.blur={aim.look_away()}
    on.click={activate()}
    on.contextmenu.prevent={pinning.toggle_cross(choice)}
    ...
  >
    if @is_crossed {
      <span class="mark cross"><Icon name={icons.x}/></span>
    } else {
      children()
    }
  </button>
}

view MoveMark(move: Move) {
  match move {
    :glide(direction) => <span class="mark {direction.name}" class.behind={geese.way == :backward}>
      <GlideArrow direction={direction}/>
    </span>
    :swing(_, spin) => <span class="mark"><SwingArrow spin={spin}/></span>
  }
}
