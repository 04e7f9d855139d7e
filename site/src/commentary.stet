// The list of beats, with what the turtle said about each.
import icons { Icon }
import ./game
import ./remark { Remark }
import ./scenery { Tile }
import ./words

pub view Commentary() {
  <ol class="beats" aria-label="The turtle’s commentary">
    <li class="beat">
      <span class="count"><Icon name={icons.flag}/></span>
      <span class="said"><span class="aside">"Take-off. He promises to keep quiet."</span></span>
      <Pins count={0} title="Take-off"/>
    </li>
    for index, remarks in game.puzzle.clues.commentary key index {
      <Row index={index} remarks={remarks}/>
    }
  </ol>
}

view Row(index: Size, remarks: List<Remark>) {
  // The beat that stands out is the one to be pinned, or the one on show once there are none left.
  live is_current = index == if game.is_solved { game.at - 1 } else { game.at }

  <li class="beat" class.flown={index < game.at} aria-current={if @is_current { "step" }}>
    <span class="count">{index + 1}</span>
    <span class="said">
      for position, said in remarks key position {
        <span
          class="remark"
          class.broken={@is_current and game.news is some(:objection(_, broken)) and broken == said}
        >
          <Sign said={said}/>{words.fact(said)}
        </span>
      }
      <span class="aside">{words.aside(remarks, index)}</span>
    </span>
    <Pins count={index + 1} title="Beat {index + 1}"/>
  </li>
}

// Where the geese are pinned after this many beats. A click takes them back there.
view Pins(count: Size, title: Str) {
  if count <= game.work.pinned.size {
    stick = game.work.stick_at(count)
    <button
      class="plain pins"
      class.later={count > game.at}
      aria-label="{title}: Saffron at {stick.saffron.name()}, Indigo at {stick.indigo.name()}"
      on.click={game.go_to(count)}
    >
      <span class="saffron">{stick.saffron.name()}</span>
      <span class="indigo">{stick.indigo.name()}</span>
    </button>
  }
}

// A small picture of a remark, so that a list of them can be read at a glance.
view Sign(said: Remark) {
  match said {
    :turtle_over(ground) | :goose_over(_, ground) | :either_over(ground) => <Tile ground={ground}/>
    :no_turn => <span class="sign"><Icon name={icons.move}/></span>
    :flew(direction) => <span class="sign {direction.name}"><Icon name={icons.arrow_up}/></span>
    :turned(:clockwise) => <span class="sign"><Icon name={icons.rotate_cw}/></span>
    :turned(:anticlockwise) => <span class="sign"><Icon name={icons.rotate_ccw}/></span>
    :some_turn | :swung(_) => <span class="sign"><Icon name={icons.drafting_compass}/></span>
  }
}
