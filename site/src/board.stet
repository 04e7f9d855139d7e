// The map, with everything that's drawn on it.
import ./fliers { Fliers }
import ./game
import ./motion
import ./scenery { Scenery, side }
import ./stick { map_size }

pub view Board() {
  <div class="board">
    <div class="letters" aria-hidden="true">
      for x in 0..map_size { <span>{stick.column_name(x)}</span> }
    </div>
    <div class="digits" aria-hidden="true">
      for y in 0..map_size { <span>{y + 1}</span> }
    </div>
    <div class="map">
      <svg viewBox="0 0 {side} {side}" role="img" aria-label="The map">
        <Scenery land={game.puzzle.clues.land}/>
        <Fliers pose={motion.pose_at(game.puzzle.clues.take_off, [], 0.0)}/>
      </svg>
    </div>
  </div>
}
