// The list of beats, with what the turtle said about each.
import icons { Icon }
import page
import ./address
import ./arrows { GlideArrow, SwingArrow }
import ./game
import ./geese
import ./news
import ./remark { Remark }
import ./scenery { Tile }
import ./words

// The number of the beat that stands out. It's the one to be pinned, or else the one on show.
live current = if geese.move_options.is_empty() {
  geese.beat_number
} else {
  game.puzzle.reached(geese.way, geese.step_index + 1)
}

live is_stepping_back = geese.way == :backward and not geese.move_options.is_empty()

// Whether the next pin has to fit this remark, which he made on the beat with this number.
fn is_due(said: Remark, number: Int) -> Bool {
  if geese.is_placing {
    return number == game.puzzle.clearing and said.is_about_ground()
  }

  not geese.move_options.is_empty()
    and number == game.puzzle.beat_of(said, geese.way, geese.step_index)
}

live broken: Remark? = if news.latest is some(:refused(_, said)) { said } else { none }

fn is_beyond_the_geese(number: Int) -> Bool {
  if geese.way == :forward { number > geese.beat_number } else { number < geese.beat_number }
}

task follow_current {
  restart on geese.beat_number, @current, game.is_solved, address.edition

  loop {
    await next_draw()
    show_current()
    await Window.wait_for(["resize"])
  }
}

// The list scrolls, and the page doesn't, so that the map stays where it is.
fn show_current() {
  list = page.rect(".beats") else return
  box = page.rect("#commentary") else return
  row = page.rect(".beat[aria-current]") else list

  // Most of the room goes to the beats ahead, since those are the clues. A short list has none to
  // spare.
  room_behind = if box.height < 240.0 { 0.0 } else { (box.height - 150.0) / 4.0 }
  var top = row.y - room_behind

  // Going backward those are above, and the row below has the flying that the step must fit.
  if @is_stepping_back {
    lowest = page.rect(".beat[aria-current] + .beat .due:not(:has(+ .due))") else row
    top = min(row.y, lowest.y + lowest.height + max(room_behind, 6.0) - box.height)
  }

  Window.scroll("commentary", 0, (top - list.y).to_int_clamped(0, 100_000))
}

pub view Commentary() {
  <section id="commentary" aria-label="The turtle’s commentary">
    <ol class="beats">
      <li class="beat" aria-current={if @current == 0 and not game.is_solved { "step" }}>
        <span class="count"><Icon name={icons.flag}/></span>
        <span class="said"><span class="aside">"Take-off. He promises to keep quiet."</span></span>
        <Pins count={0} title="Take-off"/>
      </li>
      for index, remarks in game.puzzle.clues.commentary key index {
        <Row number={index + 1} remarks={remarks} aside={game.asides[index]}/>
      }
    </ol>
  </section>
}

view Row(number: Size, remarks: List<Remark>, aside: Text?) {
  live is_flown = game.stretch?.stick_after(number) is not none and not is_beyond_the_geese(number)

  <li class="beat" class.flown={@is_flown} aria-current={if number == @current { "step" }}>
    <span class="count">{number}</span>
    <span class="said">
      if number == game.puzzle.clearing {
        <span class="clearing"><Icon name={icons.cloud_sun}/>"Clearing"</span>
      }
      for position, said in remarks key position {
        <span
          class="remark"
          class.due={@is_stepping_back and is_due(said, number)}
          class.broken={@broken == said and is_due(said, number)}
        >
          <Sign said={said}/>{words.fact(said)}
        </span>
      }
      if aside is some(added) { <span class="aside">{added}</span> }
    </span>
    <Pins count={number} title="Beat {number}"/>
  </li>
}

// Where the geese are pinned after this many beats. A click takes them back there.
view Pins(count: Size, title: Str) {
  if game.stretch?.stick_after(count) is some(stick) {
    <button
      class="plain pins"
      class.later={is_beyond_the_geese(count)}
      aria-label="{title}: {words.place(stick)}"
      on.click={geese.go_to(count)}
    >
      <span class="saffron">{stick.saffron.name()}</span>
      <span class="indigo">{stick.indigo.name()}</span>
    </button>
  }
}

// A small picture of a remark, so that a list of them can be read at a glance.
view Sign(said: Remark) {
  match said {
    :turtle_over(ground) => <span class="sign whose turtle"><Tile ground={ground}/></span>
    :goose_over(goose, ground) => <span class="sign whose {goose.name}">
      <Tile ground={ground}/>
    </span>
    :either_over(ground) => <Tile ground={ground}/>
    :no_turn => <span class="sign"><Icon name={icons.move}/></span>
    :flew(direction) => <span class="sign"><GlideArrow direction={direction}/></span>
    :turned(spin) => <span class="sign"><SwingArrow spin={spin}/></span>
    :swung(goose) => <span class="sign whose {goose.name}">
      <Icon name={icons.drafting_compass}/>
    </span>
    :some_turn => <span class="sign"><Icon name={icons.drafting_compass}/></span>
  }
}
