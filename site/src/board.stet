// The map, with everything that's drawn on it.
import ./animation
import ./finale { Bubble, Feathers }
import ./fliers { Fliers }
import ./game
import ./motion
import ./paths { Arcs, Ghost, Trail }
import ./remark { Beat }
import ./scenery { Scenery, side }
import ./stick { Goose, map_size }
import ./survey { Survey }
import ./targets { Targets }
import ./words

live pose = motion.pose_at(game.puzzle.clues.start, game.work.pinned(:forward), animation.time)

pub view Board() {
  <div class="board">
    <div class="letters" aria-hidden="true">
      for x in 0..map_size { <span>{stick.column_name(x)}</span> }
    </div>
    <div class="digits" aria-hidden="true">
      for y in 0..map_size { <span>{y + 1}</span> }
    </div>
    <div class="map">
      <Picture/>
      <Survey land={game.puzzle.clues.land}/>
      <Targets/>
      if game.news == :landed { <Feathers/> }
      if game.replay.running and game.at > 0 {
        remarks = game.puzzle.clues.commentary[game.at - 1]
        <Bubble
          key={game.at}
          text={words.chatter(remarks, game.asides[game.at - 1])}
          at={@pose.turtle().at}
        />
      }
    </div>
  </div>
}

view Picture() {
  live clues = game.puzzle.clues
  live flown = animation.time.floor().to_int_clamped(0, game.at)

  <svg viewBox="0 0 {side} {side}" role="img" aria-label="The map">
    <Scenery land={@clues.land}/>
    for goose in Goose.all {
      <Trail
        goose={goose}
        take_off={@clues.start}
        beats={game.work.pinned(:forward)}
        flown={@flown}
        is_solved={game.is_solved}
      />
    }
    <Arcs key={game.at} from={game.work.stick_at(:forward, game.at)} options={game.options}/>
    <g class="aloft" class.faded={game.aimed is not none}>
      <Fliers pose={@pose}/>
    </g>
    <Preview/>
  </svg>
}

// A move that the turtle has just spoken against stays in view until the player aims at another.
view Preview() {
  live refused: Beat? = match game.news {
    some(:objection(beat, _)) => beat
    some(:hinted(given)) => given.warns_against()
    else => none
  }

  if (if game.aimed is none { @refused } else { game.aimed }) is some(beat) {
    <Ghost stick={beat.stick} is_refused={@refused == beat}/>
  }
}
