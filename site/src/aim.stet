// The ring that the player is trying.
import ./choice { Choice }
import ./geese
import ./pinning

// The ring that's under the pointer or has the focus.
var hovered: Choice? = none

// The ring that a finger or a pen has tapped once. A second tap pins it.
pub var tapped: Choice? = none

// The move or the place that's previewed on the map.
live latest = if @tapped is none { @hovered } else { @tapped }
pub live tried = geese.choices.first_where(choice => choice == @latest)
pub live is_tapped = @tapped is not none

// Whether the player has tabbed to a button off the map since they last tried a ring.
pub var has_tabbed = false

pub fn look_away() { @hovered = none }

pub fn tab_away() {
  @has_tabbed = true
  look_away()
}

pub fn clear() {
  @hovered = none
  @tapped = none
}

// A ring may come up under a pointer that's at rest, so this takes over from nothing.
pub fn hover(choice: Choice) { @hovered = choice }

pub fn move_mouse() {
  if @hovered is some(choice) { point_at(copy choice) }
}

// A key, or a mouse that moves, takes over from a finger, and takes Enter back from a button.
pub fn point_at(choice: Choice) {
  @hovered = choice
  @tapped = none
  @has_tabbed = false
}

pub fn tap(choice: Choice) {
  if @tapped == choice { return pinning.pin(choice) }
  @hovered = none
  @tapped = choice
  @has_tabbed = false
}
