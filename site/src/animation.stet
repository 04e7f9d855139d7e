// Flies the geese to the beat that the game is at, forward or backward.
import ./address
import ./geese

const seconds_a_beat = 0.5

// How far along the flight the geese are drawn.
pub var time = F64(geese.beat_number)

// In a puzzle that has just been opened, they're already where the player left them.
task arrive {
  restart on address.edition

  @time = F64(geese.end)
}

task catch_up {
  restart on geese.beat_number

  goal = F64(geese.beat_number)
  if Window.matches_media("(prefers-reduced-motion: reduce)") { @time = goal }

  // A jump of many beats takes no longer than two.
  beats_a_second = max(1.0, (goal - @time).abs() / 2.0) / seconds_a_beat
  var last_frame = await Window.next_frame()
  while @time != goal {
    now = await Window.next_frame()
    step = beats_a_second * (now - last_frame) / 1000.0
    last_frame = now
    @time = if @time < goal { min(@time + step, goal) } else { max(@time - step, goal) }
  }
}
