// The turtle's portrait and his speech bubble.
import ./game
import ./geese
import ./news
import ./speech { Mood }

live saying = match news.latest {
  some(:refused(choice, said)) => speech.objection(choice, said, game.puzzle)
  some(:hinted_move(given)) => speech.advice_on_move(given, game.puzzle)
  some(:hinted_place(given)) => speech.advice_on_place(given)
  some(:backed_out(pin, was_last_ring)) => speech.backed_out(pin, was_last_ring, game.puzzle)
  else => if geese.is_placing {
    speech.placing(game.work, geese.picked)
  } else {
    speech.prompt(game.work, geese.way, geese.step_index)
  }
}

pub view Narrator() {
  <div class="narrator {@saying.mood.name}">
    <Portrait mood={@saying.mood}/>
    <p role="status">{@saying.text}</p>
  </div>
}

// He holds on by his claws, which leaves his mouth free.
view Portrait(mood: Mood) {
  <svg viewBox="0 0 96 100" aria-hidden="true">
    <path class="bark" d="M4 9L92 7"/>
    <path class="wood" d="M4 9L92 7"/>
    <g class="hanging">
      <path class="skin" d="M29 78q-7 12 -2 17q9 2 12 -11zM67 78q7 12 2 17q-9 2 -12 -11z"/>
      <ellipse class="shell" cx="48" cy="63" rx="29" ry="27"/>
      <path
        class="skin"
        d="M28 62Q12 40 16 8a5 5 0 0 1 10 0Q25 36 38 52zM68 62Q84 40 80 8a5 5 0 0 0 -10 0Q71 36 58 52z"
      />
      <ellipse class="belly" cx="48" cy="66" rx="20" ry="21"/>
      <path class="seams" d="M48 54v32M30 63q18 6 36 0M32 75q16 5 32 0"/>
      <ellipse class="skin" cx="48" cy="36" rx="19" ry="17"/>
      <path class="cheeks" d="M35 41h1M60 41h1"/>
      <Face mood={mood}/>
    </g>
  </svg>
}

view Face(mood: Mood) {
  match mood {
    :chatty => {
      <path class="eyes" d="M40 32v1.5M56 32v1.5"/>
      <path class="mouth" d="M43 41q5 1.5 10 0q-1 7 -5 7t-5 -7z"/>
    }
    :cross => {
      <path class="eyes" d="M40 34h0M56 34h0"/>
      <path class="line" d="M36 27l8 3M60 27l-8 3M42 46q6 -6 12 0"/>
    }
    :pleased => {
      <path class="line" d="M36 34q4 -6 8 0M52 34q4 -6 8 0"/>
      <path class="mouth" d="M40 40h16q-2 9 -8 9t-8 -9z"/>
    }
  }
}
