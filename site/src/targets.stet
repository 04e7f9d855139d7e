// The buttons on the map. There's one on each square that a goose could fly to next.
import icons { Icon }
import ./aim { RingButton }
import ./arrows { GlideArrow, SwingArrow }
import ./choice { Choice }
import ./game
import ./geese
import ./placing { Places }
import ./remark { Beat }
import ./stick { Goose, Move, Square }
import ./words

pub view Targets() {
  <div
    class="targets"
    class.trying={aim.is_tapped}
    role="group"
    aria-label={
      if geese.is_placing {
        "Places"
      } else if geese.way == :backward {
        "Steps back"
      } else {
        "Moves"
      }
    }
    tabindex="-1"
    on.pointermove={aim.hear_move_on_map(event)}
  >
    if geese.is_placing { <Places/> }
    for beat in geese.move_options key (geese.way, geese.beat_number, beat.move) {
      for goose in Goose.all if beat.move.takes(goose) { <Target beat={beat} goose={goose}/> }
    }
  </div>
}

// A move that would leave the map has no ring, and then this does nothing.
pub fn focus(move: Move) {
  beat = geese.move_options.first_where(option => option.move == move) else return
  goose = if move.takes(:saffron) { Goose.saffron } else { Goose.indigo }
  Window.focus("ring-{goose.name}-{number_of(move)}")
  aim.point_at(geese.choice_of(beat))
}

fn number_of(move: Move) -> Int {
  stick.all_moves.find(move) else panic("every move is listed")
}

view Target(beat: Beat, goose: Goose) {
  live square = beat.stick.goose(goose)

  <Ring
    choice={geese.choice_of(beat)}
    goose={goose}
    square={@square}
    meaning={words.deed(beat, geese.way)}
    id="ring-{goose.name}-{number_of(beat.move)}"
    aria-label="{goose.title} {words.to_or_from(geese.way)} {@square.name()}"
  >
    <MoveMark move={beat.move}/>
  </Ring>
}

// The children are its mark, which a cross replaces.
pub view Ring(
  choice: Choice,
  goose: Goose,
  square: Square,
  meaning: Str,
  children: view(),
  ...RingButton,
) {
  live is_crossed = choice.is_crossed(game.work)
  live ground = words.ground_name(game.puzzle.clues.land.at(square))

  <RingButton
    choice={choice}
    class="plain target {goose.name}"
    class.crossed={@is_crossed}
    class.aimed={aim.tried == choice}
    style.grid-column="{square.x + 1}"
    style.grid-row="{square.y + 1}"
    aria-description="Over {@ground}. {meaning}.{if @is_crossed { " Crossed out." } else { "" }}"
    ...
  >
    if @is_crossed {
      <span class="mark cross"><Icon name={icons.x}/></span>
    } else {
      children()
    }
  </RingButton>
}

view MoveMark(move: Move) {
  match move {
    :glide(direction) => <span class="mark {direction.name}" class.behind={geese.way == :backward}>
      <GlideArrow direction={direction}/>
    </span>
    :swing(_, spin) => <span class="mark"><SwingArrow spin={spin}/></span>
  }
}
