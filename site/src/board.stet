// The map, with everything that's drawn on it.
import ./animation
import ./finale { Bubble, Feathers }
import ./fliers { Fliers }
import ./game
import ./motion
import ./paths { Arcs, Candidate, Ghost, Trail }
import ./scenery { Scenery, side }
import ./stick { Goose, Stick, map_size }
import ./survey { Survey }
import ./targets { Targets }
import ./words

live pose = game.stretch.map(
  pins => motion.pose_at(pins.start, pins.beats, max(animation.time - F64(pins.first), 0.0))
)

pub view Board() {
  <div class="board">
    <div class="letters" aria-hidden="true">
      for x in 0..map_size { <span>{stick.column_name(x)}</span> }
    </div>
    <div class="digits" aria-hidden="true">
      for y in 0..map_size { <span>{y + 1}</span> }
    </div>
    <div class="map">
      <Picture/>
      <Survey land={game.puzzle.clues.land}/>
      <Targets/>
      if game.news == :landed { <Feathers/> }
      if game.replay.running and game.at > 0 and @pose is some(pose) {
        remarks = game.puzzle.clues.commentary[game.at - 1]
        <Bubble
          key={game.at}
          text={words.chatter(remarks, game.asides[game.at - 1])}
          at={pose.turtle().at}
        />
      }
    </div>
  </div>
}

view Picture() {
  live flown = match game.way {
    :forward => animation.time.floor().to_int_clamped(0, game.at)
    :backward => max(animation.time.ceil().to_int_clamped(0, game.puzzle.clues.length()), game.at)
  }

  <svg viewBox="0 0 {side} {side}" role="img" aria-label="The map">
    <Scenery land={game.puzzle.clues.land}/>
    if game.stretch is some(pins) {
      for goose in Goose.all {
        <Trail goose={goose} pins={pins} flown={@flown} way={game.way} is_solved={game.is_solved}/>
      }
      if pins.stick_after(game.at) is some(from) {
        <Arcs key={(game.way, game.at)} from={from} options={game.options} way={game.way}/>
      }
    }
    if @pose is some(pose) {
      <g class="aloft" class.faded={game.tried is not none or game.is_placing}>
        <Fliers pose={pose}/>
      </g>
    }
    for place in game.drawn_places key words.place(place) {
      <Candidate stick={place} is_crossed={game.work.is_place_crossed(place)}/>
    }
    <Preview/>
  </svg>
}

// What the turtle has just spoken against stays in view until the player aims at something else.
view Preview() {
  live aimed = game.tried?.stick()
  live refused: Stick? = match game.news {
    some(:refused(choice, _)) => choice.stick()
    some(:hinted_move(given)) => given.warns_against()?.stick
    some(:hinted_place(given)) => given.warns_against()
    else => none
  }

  if (if @aimed is none { @refused } else { @aimed }) is some(stick) {
    <Ghost stick={stick} is_refused={@refused == stick}/>
  }
}
