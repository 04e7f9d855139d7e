// What's shown once a puzzle is solved.
import browser
import icons { Icon }
import widgets/toasts
import ./address
import ./game
import ./geese
import ./motion { Point }
import ./replay
import ./setter { Level }
import ./stick { map_size }
import ./words

pub view Finale() {
  <div class="finale">
    if replay.watch.running {
      <button on.click={geese.go_to_end()}><Icon name={icons.square}/>"Stop"</button>
    } else {
      <button on.click={replay.watch()}><Icon name={icons.play}/>"Watch"</button>
    }
    <button on.click={await share()}><Icon name={icons.share_2}/>"Share"</button>
    if Level.all.get(Int(address.edition.level) + 1) is some(next) {
      <a class="button primary" href={address.of_level(next)}>"Try the {next.title}"</a>
    } else {
      <button class="primary" on.click={address.open_random()}>"Fly another"</button>
    }
  </div>
}

fn share() {
  score = words.tally(game.work.grumbles, game.work.hints)
  link = address.link()
  if await Clipboard.write(
    "Two Geese and a Stick 🐢 {address.edition.level.title}: {score}\n{link}"
  ) {
    toasts.show("Your score and a link to this puzzle are copied.", kind: :success)
  } else {
    toasts.show("This browser wouldn’t copy it. The link is {link}", duration: 0s)
  }
}

// Feathers drift down over the map, and then leave it clear to admire.
pub view Feathers() {
  <div class="feathers" aria-hidden="true">
    for i in 0..24 {
      <span
        class={match i % 3 {
          0 => "saffron"
          1 => "indigo"
          else => "white"
        }}
        style.left="{i * 41 % 96}%"
        style.animation-delay="{400 + i * 377 % 1400}ms"
      ></span>
    }
    <strong>"Safely down!"</strong>
  </div>
}

// While the flight is watched, the turtle says his remarks where he said them first.
pub view Bubble(text: Str, at: Point) {
  live across = (at.x + 0.5) * 100.0 / F64(map_size)
  live down = (at.y + 0.5) * 100.0 / F64(map_size)

  // It goes on the side of him that has more room.
  live is_below = @down < 50.0

  // Sliding it back by the same share of its own width keeps it on the map.
  <p
    class="bubble"
    class.below={@is_below}
    style.left="{@across}%"
    style.top="{@down}%"
    style.--tail="{@across}%"
    style.translate="{-@across}% {if @is_below { 0 } else { -100 }}%"
  >
    {text}
  </p>
}
