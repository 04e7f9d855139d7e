// The list of beats, with what the turtle said about each.
import icons { Icon }
import page
import ./address
import ./arrows { GlideArrow, SwingArrow }
import ./game
import ./remark { Remark }
import ./scenery { Tile }
import ./words

// The beat that stands out is the one to be pinned, or the one on show once there are none left.
live current = if game.is_solved or game.is_placing { game.at - 1 } else { game.at }

live broken: Remark? = if game.news is some(:objection(_, said) | :misplaced(_, said)) {
  said
} else {
  none
}

task follow_current {
  restart on game.at, game.is_solved, address.edition

  loop {
    await next_draw()
    show_current()
    await Window.wait_for(["resize"])
  }
}

// The list scrolls, and the page doesn't, so that the map stays where it is.
fn show_current() {
  list = page.rect(".beats") else return
  box = page.rect("#commentary") else return
  row = page.rect(".beat[aria-current]") else list

  // Most of the room goes to the beats ahead, since those are the clues. A short list has none to
  // spare.
  room_behind = if box.height < 240.0 { 0.0 } else { (box.height - 150.0) / 4.0 }
  top = row.y - list.y - room_behind
  Window.scroll("commentary", 0, top.to_int_clamped(0, 100_000))
}

pub view Commentary() {
  <section id="commentary" aria-label="The turtle’s commentary">
    <ol class="beats">
      <li class="beat">
        <span class="count"><Icon name={icons.flag}/></span>
        <span class="said"><span class="aside">"Take-off. He promises to keep quiet."</span></span>
        <Pins count={0} title="Take-off"/>
      </li>
      for index, remarks in game.puzzle.clues.commentary key index {
        <Row index={index} remarks={remarks} aside={game.asides[index]}/>
      }
    </ol>
  </section>
}

view Row(index: Size, remarks: List<Remark>, aside: Text?) {
  live is_current = index == @current
  live is_flown = index < game.at and game.stretch?.stick_after(index + 1) is not none

  <li class="beat" class.flown={@is_flown} aria-current={if @is_current { "step" }}>
    <span class="count">{index + 1}</span>
    <span class="said">
      if index + 1 == game.puzzle.clearing {
        <span class="clearing"><Icon name={icons.cloud_sun}/>"Clearing"</span>
      }
      for position, said in remarks key position {
        <span class="remark" class.broken={@is_current and @broken == said}>
          <Sign said={said}/>{words.fact(said)}
        </span>
      }
      if aside is some(added) { <span class="aside">{added}</span> }
    </span>
    <Pins count={index + 1} title="Beat {index + 1}"/>
  </li>
}

// Where the geese are pinned after this many beats. A click takes them back there.
view Pins(count: Size, title: Str) {
  if game.stretch?.stick_after(count) is some(stick) {
    <button
      class="plain pins"
      class.later={count > game.at}
      aria-label="{title}: {words.place(stick)}"
      on.click={game.go_to(count)}
    >
      <span class="saffron">{stick.saffron.name()}</span>
      <span class="indigo">{stick.indigo.name()}</span>
    </button>
  }
}

// A small picture of a remark, so that a list of them can be read at a glance.
view Sign(said: Remark) {
  match said {
    :turtle_over(ground) => <span class="sign whose turtle"><Tile ground={ground}/></span>
    :goose_over(goose, ground) => <span class="sign whose {goose.name}">
      <Tile ground={ground}/>
    </span>
    :either_over(ground) => <Tile ground={ground}/>
    :no_turn => <span class="sign"><Icon name={icons.move}/></span>
    :flew(direction) => <span class="sign"><GlideArrow direction={direction}/></span>
    :turned(spin) => <span class="sign"><SwingArrow spin={spin}/></span>
    :swung(goose) => <span class="sign whose {goose.name}">
      <Icon name={icons.drafting_compass}/>
    </span>
    :some_turn => <span class="sign"><Icon name={icons.drafting_compass}/></span>
  }
}
