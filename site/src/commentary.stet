// The list of beats, with what the turtle said about each.
import icons { Icon }
import ./game
import ./remark { Remark }
import ./scenery { Tile }
import ./stick { Stick }
import ./words

pub view Commentary() {
  live clues = game.puzzle.clues

  <ol class="beats" aria-label="The turtle’s commentary">
    <li class="beat">
      <span class="count"><Icon name={icons.flag}/></span>
      <span class="said"><span class="aside">"Take-off. He promises to keep quiet."</span></span>
      <Pins stick={@clues.take_off}/>
    </li>
    for index, remarks in @clues.commentary key index {
      <li class="beat">
        <span class="count">{index + 1}</span>
        <span class="said">
          for position, said in remarks key position {
            <span class="remark"><Sign said={said}/>{words.fact(said)}</span>
          }
          <span class="aside">{words.aside(remarks, index)}</span>
        </span>
      </li>
    }
  </ol>
}

view Pins(stick: Stick) {
  <span class="pins">
    <span class="saffron">{stick.saffron.name()}</span>
    <span class="indigo">{stick.indigo.name()}</span>
  </span>
}

// A small picture of a remark, so that a list of them can be read at a glance.
view Sign(said: Remark) {
  match said {
    :turtle_over(ground) | :goose_over(_, ground) | :either_over(ground) => <Tile ground={ground}/>
    :no_turn => <span class="sign"><Icon name={icons.move}/></span>
    :flew(direction) => <span class="sign {direction.name}"><Icon name={icons.arrow_up}/></span>
    :turned(:clockwise) => <span class="sign"><Icon name={icons.rotate_cw}/></span>
    :turned(:anticlockwise) => <span class="sign"><Icon name={icons.rotate_ccw}/></span>
    :some_turn | :swung(_) => <span class="sign"><Icon name={icons.drafting_compass}/></span>
  }
}
