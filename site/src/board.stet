// The map, with everything that's drawn on it.
import ./aim
import ./animation
import ./finale { Bubble, Feathers }
import ./fliers { Fliers }
import ./game
import ./geese
import ./motion
import ./news
import ./paths { Arcs, Candidate, Ghost, Trail }
import ./replay
import ./scenery { Scenery, side }
import ./stick { Goose, Stick, map_size }
import ./survey { Survey }
import ./targets { Targets }
import ./words

live pose = game.stretch.map(
  pins => motion.pose_at(pins.start, pins.beats, max(animation.time - F64(pins.first), 0.0))
)

pub view Board() {
  <div class="board">
    <div class="letters" aria-hidden="true">
      for x in 0..map_size { <span>{stick.column_name(x)}</span> }
    </div>
    <div class="digits" aria-hidden="true">
      for y in 0..map_size { <span>{y + 1}</span> }
    </div>
    <div class="map">
      <Picture/>
      <Survey land={game.puzzle.clues.land}/>
      <Targets/>
      if news.latest == :landed { <Feathers/> }
      if replay.watch.running and geese.beat_number > 0 and @pose is some(pose) {
        remarks = game.puzzle.clues.commentary[geese.beat_number - 1]
        <Bubble
          key={geese.beat_number}
          text={words.chatter(remarks, game.asides[geese.beat_number - 1])}
          at={pose.turtle().at}
        />
      }
    </div>
  </div>
}

view Picture() {
  live flown = match geese.way {
    :forward => animation.time.floor().to_int_clamped(0, geese.beat_number)
    :backward =>
      max(animation.time.ceil().to_int_clamped(0, game.puzzle.clues.length()), geese.beat_number)
  }

  <svg viewBox="0 0 {side} {side}" role="img" aria-label="The map">
    <Scenery land={game.puzzle.clues.land}/>
    if game.stretch is some(pins) {
      for goose in Goose.all {
        <Trail goose={goose} pins={pins} flown={@flown} way={geese.way} is_solved={game.is_solved}/>
      }
      if pins.stick_after(geese.beat_number) is some(from) {
        <Arcs
          key={(geese.way, geese.beat_number)}
          from={from}
          options={geese.move_options}
          way={geese.way}
        />
      }
    }
    if @pose is some(pose) {
      <g class="aloft" class.faded={aim.tried is not none or geese.is_placing}>
        <Fliers pose={pose}/>
      </g>
    }
    for place in geese.drawn_places key words.place(place) {
      <Candidate stick={place} is_crossed={game.work.is_place_crossed(place)}/>
    }
    <Preview/>
  </svg>
}

// What the turtle has just spoken against stays in view until the player aims at something else.
view Preview() {
  live refused: Stick? = match news.latest {
    some(:refused(choice, _)) => choice.stick()
    some(:hinted_move(given)) => given.warns_against()?.stick
    some(:hinted_place(given)) => given.warns_against()
    else => none
  }

  if (aim.tried?.stick() else @refused) is some(stick) {
    <Ghost stick={stick} is_refused={@refused == stick}/>
  }
}
