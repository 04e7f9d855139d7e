// Where the fliers are between beats. A swing follows its arc, so the stick never seems to stretch.
import math { pi, tau }
import ./clues { stick_before }
import ./remark { Beat }
import ./stick { Goose, Square, Stick }

// A point on the map, measured in squares.
pub data Point { x: F64, y: F64 }
pub Point is vector

// Angles are in radians, clockwise from the east.
pub data Flier { at: Point, heading: F64 }
pub data Pose { saffron: Flier, indigo: Flier }

pub fn Point.length(self) -> F64 { (@x * @x + @y * @y).sqrt() }
pub fn Point.angle(self) -> F64 { @y.atan2(@x) }

pub fn point(square: Square) -> Point { Point { x: F64(square.x), y: F64(square.y) } }

// The turtle faces across the stick.
pub fn Pose.turtle(self) -> Flier {
  Flier { at: (@saffron.at + @indigo.at) / 2.0, heading: across(@saffron.at, @indigo.at) }
}

fn across(saffron: Point, indigo: Point) -> F64 { (indigo - saffron).angle() - pi / 2.0 }

// The time is in beats, so 2.5 is halfway through the third.
pub fn pose_at(take_off: Stick, beats: [Beat], time: F64) -> Pose {
  index = time.floor().to_int_clamped(0, beats.size)
  var pose = at_take_off(take_off)
  for done in 0..min(index + 1, beats.size) {
    share = if done < index { 1.0 } else { ease(time - F64(index)) }
    from = stick_before(take_off, beats, done)
    pose = Pose {
      saffron: fly(:saffron, pose.saffron.heading, from, beats[done], share),
      indigo: fly(:indigo, pose.indigo.heading, from, beats[done], share),
    }
  }

  pose
}

fn at_take_off(take_off: Stick) -> Pose {
  (saffron, indigo) = (point(take_off.saffron), point(take_off.indigo))
  heading = across(saffron, indigo)
  Pose { saffron: Flier { at: saffron, heading }, indigo: Flier { at: indigo, heading } }
}

// One goose, once this share of a beat has gone by. She soon turns to face the way that she's
// going.
fn fly(goose: Goose, heading: F64, from: Stick, beat: Beat, share: F64) -> Flier {
  (start, end) = (point(from.goose(goose)), point(beat.stick.goose(goose)))
  going = match beat.move {
    :glide(_) => Flier { at: start + (end - start) * share, heading: (end - start).angle() }
    :swing(swinger, _) if swinger == goose =>
      round(point(from.goose(goose.partner())), start, end, share)
    :swing(_, _) => Flier { at: start, heading }
  }

  Flier {
    ..going,
    heading: heading + shortest_turn(heading, going.heading) * min(share * 4.0, 1.0),
  }
}

fn round(pivot: Point, start: Point, end: Point, share: F64) -> Flier {
  sweep = shortest_turn((start - pivot).angle(), (end - pivot).angle())
  angle = (start - pivot).angle() + sweep * share
  Flier {
    at: pivot + Point { x: angle.cos(), y: angle.sin() } * (start - pivot).length(),
    heading: angle + (if sweep > 0.0 { pi } else { -pi }) / 2.0,
  }
}

fn shortest_turn(from: F64, to: F64) -> F64 { to - from - ((to - from) / tau).round() * tau }

fn ease(share: F64) -> F64 { share * share * (3.0 - 2.0 * share) }
