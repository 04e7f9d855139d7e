// The buttons that choose where to work in a Fog, and show where that is. Their arrows point the
// way that the work goes along the commentary.
import icons { Icon }
import ./game
import ./geese
import ./stick { Way }

pub view Ends() {
  <div class="ends" role="group" aria-label="Where you’re working">
    <End way={:backward} label="Work backward to the take-off" goal="Take-off"/>
    <button
      aria-label="Place the geese"
      aria-pressed={geese.is_placing}
      on.click={geese.place_again()}
    >
      <Icon name={icons.cloud_sun}/><span>"Place"</span>
    </button>
    <End way={:forward} label="Work forward to the landing" goal="Landing"/>
  </div>
}

view End(way: Way, label: Str, goal: Str) {
  live is_finished = game.work.is_finished(way)
  live arrow = if way == :forward { icons.chevrons_down } else { icons.chevrons_up }

  <button
    aria-label={label}
    aria-description={if @is_finished { "Finished." }}
    aria-pressed={geese.way == way and not geese.is_placing}
    disabled={game.work.place is none}
    on.click={geese.work_toward(way)}
  >
    <Icon name={if @is_finished { icons.check } else { @arrow }}/><span>{goal}</span>
  </button>
}
