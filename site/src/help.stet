// How to play. Its pictures are drawn by the game's own rules, so the two can't disagree.
import math
import widgets/dialog
import widgets/shortcuts
import ./fliers { Fliers }
import ./keys
import ./motion
import ./paths { Arcs, Ghost }
import ./remark { Beat }
import ./scenery { middle, unit }
import ./stick { Goose, Move, Square, Way }

pub view Help(on.close) {
  <dialog.Dialog class="help" aria-label="How to play" on.close={on.close()}>
    <h2 tabindex="-1" autofocus>"How to play"</h2>
    <p>
      "Two geese, Saffron and Indigo, carried a turtle across the map on a stick. Its ends are always "
      <b>"two squares apart one way and four the other"</b>
      ", and he hangs in the middle. Except in a Fog, you know where they took off. Work out the rest from what he said."
    </p>
    <div class="examples">
      <Example move={:glide(:south)}>
        "On each beat, either " <b>"both geese fly one square"</b> " north, east, south or west…"
      </Example>
      <Example move={:swing(:indigo, :clockwise)}>
        "…or "
        <b>"one swings round the other"</b>
        ", either way, to the nearest square that fits. That’s a turn."
      </Example>
    </div>
    <Advice/>
    <Fog/>
    <details>
      <summary>"Keys"</summary>
      <p>
        "Enter pins the move or place that you’re trying, unless you’ve since tabbed to a button. To place the geese in a Fog, the arrow keys go from square to square, Enter picks one, and Tab goes on to Indigo’s rings. Working backward, a key names the move as it was flown."
      </p>
      <shortcuts.Sheet commands={keys.commands}/>
    </details>
    <footer><button class="primary" on.click={on.close()}>"Let’s fly"</button></footer>
  </dialog.Dialog>
}

view Advice() {
  <ul>
    <li>
      <b>"Every remark is true"</b>
      " of its own beat, and the ground that he names is where that beat ends. What’s in italics is only chatter, and silence tells you nothing."
    </li>
    <li>
      <b>"Pick a ring"</b>
      " to pin a move. If it goes against a remark, he grumbles. Try to finish without that."
    </li>
    <li>
      <b>"Read ahead."</b>
      " After the Hop, several moves may fit a beat, and the wrong ones run out within one beat on an Errand, two on a Crossing and three on a Migration. Going back is free."
    </li>
    <li>
      <b>"Dead end"</b>
      " takes back the pin that the geese are at, with any beyond it, and crosses out its move, or its place in a Fog. So does crossing out a pinned ring. That’s free too, and he takes your word for it."
    </li>
    <li><b>"Just one flight fits,"</b> " so you never have to guess."</li>
  </ul>
}

view Fog() {
  <h3>"In a Fog"</h3>
  <div class="fog">
    <ul>
      <li>
        <b>"Nobody saw the take-off."</b>
        " Start at the clearing, the beat where he names the ground under all three. Pick a square for Saffron, and then a ring for Indigo. Two to four places fit, and the wrong ones run out within two steps either way."
      </li>
      <li>
        <b>"Work outward,"</b>
        " forward to the landing and backward to the take-off, and change ends when you like. A wrong step runs out within two more."
      </li>
      <li>
        <b>"A step back from beat 6"</b>
        " must fit what he said about flying and turning on beat 6, and about the ground on beat 5."
      </li>
    </ul>
    <Example move={:glide(:north)} way={:backward}>
      "Going backward, the rings are " <b>"where the geese came from."</b>
      " These two flew north, so their rings lie to the south."
    </Example>
  </div>
}

view Example(move: Move, way: Way = :forward, children: view()) {
  live from =
    stick.between(Square { x: 1, y: 2 }, Square { x: 5, y: 0 }) else panic("the example fits")
  live beat = Beat { move, stick: @from.step(way, move) else panic("the example stays on the map") }

  <figure>
    <svg viewBox="0 0 {7 * unit} {5 * unit}" aria-hidden="true">
      for x in 0..7 {
        for y in 0..5 {
          <rect class.mown={(x + y) % 2 == 0} x={x * unit} y={y * unit} width={unit} height={unit}/>
        }
      }
      <Arcs from={@from} options={[@beat]} way={way}/>
      <Ghost stick={@beat.stick} is_refused={false}/>
      if way == :forward {
        <Fliers pose={motion.pose_at(@from, [], 0.0)}/>
      } else {
        <Fliers pose={motion.pose_at(@beat.stick, [Beat { move, stick: @from }], 1.0)}/>
        for goose in Goose.all {
          <FlownArrow goose={goose} from={@beat.stick.goose(goose)} to={@from.goose(goose)}/>
        }
      }
    </svg>
    <figcaption>children()</figcaption>
  </figure>
}

// It lies in the ring that a goose came from, and points the way that she flew.
view FlownArrow(goose: Goose, from: Square, to: Square) {
  live degrees = (motion.point(to) - motion.point(from)).angle() * 180.0 / math.pi

  <path
    class="arrow {goose.name}"
    d="M-14 0h28m-11 -11l11 11l-11 11"
    transform="translate({middle(from.x)} {middle(from.y)}) rotate({@degrees.to_fixed(0)})"
  />
}
