// Takes a hint. One about the place comes first, and a hint takes the geese to the end that it's
// about.
import ./game
import ./geese
import ./hint
import ./news
import ./place_hint
import ./saving

pub fn take_hint() {
  var changed = copy game.work
  if place_hint.next_for(changed) is some(given) {
    given.apply(edit changed)
    if not saving.save(changed) { return }
    geese.go_to_end()
    news.report(:hinted_place(given))
  } else if hint.next_for(changed, geese.way) is some(given) {
    given.apply(edit changed)
    if not saving.save(changed) { return }
    geese.turn_to(given.way)
    news.report(if game.is_solved { :landed } else { :hinted_move(given) })
  }
}
