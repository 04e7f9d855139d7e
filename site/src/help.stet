// How to play. Its pictures are drawn by the game's own rules, so the two can't disagree.
import widgets/dialog
import widgets/shortcuts
import ./fliers { Fliers }
import ./keys
import ./motion
import ./paths { Arcs, Ghost }
import ./remark { Beat }
import ./scenery { unit }
import ./stick { Move, Square }

pub view Help(on.close) {
  <dialog.Dialog class="help" aria-label="How to play" on.close={on.close()}>
    <h2 tabindex="-1" autofocus>"How to play"</h2>
    <p>
      "Two geese, Saffron and Indigo, carried a turtle across the map on a stick. Its ends are always "
      <b>"two squares apart one way and four the other"</b>
      ", and he hangs in the middle. You know where they took off. Work out the rest from what he said."
    </p>
    <div class="examples">
      <Example move={:glide(:south)}>
        "On each beat, either " <b>"both geese fly one square"</b> " north, east, south or west…"
      </Example>
      <Example move={:swing(:indigo, :clockwise)}>
        "…or "
        <b>"one swings round the other"</b>
        ", either way, to the nearest square that fits. That’s a turn."
      </Example>
    </div>
    <Advice/>
    <details>
      <summary>"Keys"</summary>
      <p>"Enter pins the move that you’re trying."</p>
      <shortcuts.Sheet commands={keys.commands}/>
    </details>
    <footer><button class="primary" on.click={on.close()}>"Let’s fly"</button></footer>
  </dialog.Dialog>
}

view Advice() {
  <ul>
    <li>
      <b>"Every remark is true"</b>
      " of its own beat, and the ground that he names is where that beat ends. What’s in italics is only chatter, and silence tells you nothing."
    </li>
    <li>
      <b>"Pick a ring"</b>
      " to pin a move. If it goes against a remark, he grumbles. Try to finish without that."
    </li>
    <li>
      <b>"Read ahead."</b>
      " After the Hop, several moves may fit a beat, and the wrong ones run out within one beat on an Errand, two on a Crossing and three on a Migration. Going back is free."
    </li>
    <li><b>"Just one flight fits,"</b> " so you never have to guess."</li>
  </ul>
}

view Example(move: Move, children: view()) {
  live from =
    stick.between(Square { x: 1, y: 2 }, Square { x: 5, y: 0 }) else panic("the example fits")
  live beat = Beat { move, stick: @from.after(move) else panic("the example stays on the map") }

  <figure>
    <svg viewBox="0 0 {7 * unit} {5 * unit}" aria-hidden="true">
      for x in 0..7 {
        for y in 0..5 {
          <rect class.mown={(x + y) % 2 == 0} x={x * unit} y={y * unit} width={unit} height={unit}/>
        }
      }
      <Arcs from={@from} options={[@beat]} way={:forward}/>
      <Ghost stick={@beat.stick} is_refused={false}/>
      <Fliers pose={motion.pose_at(@from, [], 0.0)}/>
    </svg>
    <figcaption>children()</figcaption>
  </figure>
}
