// Pins, crosses out and clears the player's work, and asks first where that would lose much of it.
import widgets/dialog
import ./attempt { Attempt, Notes }
import ./change { Change }
import ./choice { Choice }
import ./game
import ./geese
import ./news
import ./saving
import ./stick { Way }

// A ring that goes against a remark earns a grumble, and is crossed out so that it can't earn two.
pub fn pin(choice: Choice) {
  if not geese.choices.has(choice) or choice.is_crossed(game.work) { return }

  var changed = copy game.work
  said = choice.objection(changed) else return propose(Change { deed: :pin, choice })
  changed.count_grumble()
  _ = Change { deed: :cross_out, choice }.apply(edit changed, is_agreed: false)
  if saving.save(changed) { news.report(:refused(choice, said)) }
}

pub fn toggle_cross(choice: Choice) {
  propose(Change { deed: if choice.is_crossed(game.work) { :rub_out } else { :cross_out }, choice })
}

pub fn back_out() {
  choice = geese.current_pin else return
  propose(Change { deed: :cross_out, choice })
}

// Makes the change, but asks first if it would let go of many pins.
action propose(change: Change) {
  skip if running

  seen = scene_of(change)
  if not change.should_ask(seen.work) { return carry_out(change, seen.work, is_agreed: false) }

  is_agreed = await dialog.confirm(
    "Let go of {change.cost(seen.work)} pins?",
    detail: change.warning(game.puzzle),
    accept: "Let them go",
    decline: "Keep my pins",
    is_destructive: true,
  )

  if is_agreed and scene_of(change) == seen { carry_out(change, seen.work, is_agreed) }
}

// A yes counts only for the scene that it was asked about. That has more than the work, since
// another tab's change takes the geese to the last pin, and so shows even if it's been undone.
data Scene { work: Attempt, beat_number: Size, is_placing: Bool, way: Way? }

fn scene_of(change: Change) -> Scene {
  // A place belongs to both ends, so it doesn't matter which the player is at.
  Scene {
    work: game.work,
    beat_number: geese.beat_number,
    is_placing: geese.is_placing,
    way: if change.choice is :place(_) { none } else { geese.way },
  }
}

fn carry_out(change: Change, work: Attempt, is_agreed: Bool) {
  proved require is_agreed or not change.should_ask(work)

  choice = change.choice
  shows_its_ring = geese.choices.has(choice)
  var changed = copy work
  if not (change.apply(edit changed, is_agreed) and saving.save(changed)) { return }
  match (change.deed, choice) {
    (:pin, :place(_)) => geese.go_to(geese.home)
    (:pin, _) if game.is_solved => {
      geese.go_to_end()
      news.report(:landed)
    }
    (:pin, :move(way, index, _)) => geese.go_to(game.puzzle.reached(way, index + 1))
    (:cross_out, _) if choice.is_pinned(work) => {
      if not shows_its_ring { geese.go_to_end() }
      news.report(:backed_out(choice, choice.is_every_ring_crossed(changed)))
    }
    else => news.clear()
  }
}

pub fn start_over() {
  is_agreed = await dialog.confirm(
    "Start this puzzle over?",
    detail: "Its pins, crosses, grumbles and hints will all be cleared.",
    accept: "Clear it",
    is_destructive: true,
  )

  if is_agreed and saving.save(attempt.resume(game.puzzle, Notes {})) { geese.turn_to(:forward) }
}
