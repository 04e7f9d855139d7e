// What has just happened, for the turtle to speak of and the map to show.
import ./choice { Choice }
import ./hint { Hint }
import ./place_hint { PlaceHint }
import ./remark { Remark }

pub type News =
  | refused(Choice, Remark)
  | hinted_move(Hint)
  | hinted_place(PlaceHint)
  | backed_out(Choice, was_last_ring: Bool)
  | landed

pub var latest: News? = none

pub fn report(news: News) { @latest = news }

pub fn clear() { @latest = none }
