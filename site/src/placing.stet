// The buttons for placing the geese at a Fog's clearing. Every square has one, which is either a
// square for Saffron, or a ring for Indigo.
import icons { Icon }
import ./aim { SquareButton }
import ./game
import ./geese
import ./stick { Direction, Square }
import ./targets { Ring }
import ./words

// The arrow keys move this, and it's the one square that Tab stops at on the way to the rings.
var cursor = Square { x: 4, y: 4 }

pub fn move_cursor(direction: Direction) {
  @cursor = @cursor.next(direction) else @cursor
  Window.focus("square-{@cursor.name()}")
}

pub view Places() {
  live free = stick.all_squares()
    .filter(square => not geese.place_options.any(place => place.indigo == square))

  if not geese.drawn_places.is_empty() {
    <ul class="sr-only" aria-label="The places that fit">
      for place in geese.drawn_places key words.place(place) {
        <li>
          "{words.place(place)}{if game.work.is_place_crossed(place) { ", crossed out" } else { "" }}"
        </li>
      }
    </ul>
  }
  for square in @free key square.name() { <Spot square={square}/> }
  for place in geese.place_options key words.place(place) {
    <Ring
      choice={:place(place)}
      goose={:indigo}
      square={place.indigo}
      meaning="With Saffron at {place.saffron.name()}, and the turtle at {place.turtle().name()}"
      id="square-{place.indigo.name()}"
      aria-label="Indigo at {place.indigo.name()}"
      on.focusin={@cursor = place.indigo}
    ></Ring>
  }
}

view Spot(square: Square) {
  live is_picked = geese.picked == square

  <SquareButton
    square={square}
    id="square-{square.name()}"
    class="plain spot saffron"
    style.grid-column="{square.x + 1}"
    style.grid-row="{square.y + 1}"
    tabindex={if @is_picked or square == @cursor { 0 } else { -1 }}
    aria-label="Saffron at {square.name()}"
    aria-description="Over {words.ground_name(game.puzzle.clues.land.at(square))}."
    aria-pressed={@is_picked}
    on.focus={@cursor = square}
  >
    if @is_picked { <span><Icon name={icons.bird}/></span> }
  </SquareButton>
}
