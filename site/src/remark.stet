// What the turtle can say about a beat, and when it's true.
import ./land { Ground, Land }
import ./stick { Direction, Goose, Move, Spin, Stick }

// A move, and where it leaves the stick.
pub data Beat { move: Move, stick: Stick }

// Every move from here that keeps both geese on the map.
pub fn beats_from(from: Stick) -> List<Beat> {
  stick.all_moves.filter_map(move => Beat { move, stick: try from.after(move) })
}

// A remark about the ground is about where they are once the beat's move is over.
pub type Remark =
  | turtle_over(Ground)
  | goose_over(Goose, Ground)
  | either_over(Ground)
  | no_turn
  | flew(Direction)
  | some_turn
  | turned(Spin)
  | swung(Goose)

pub fn Remark.is_true_of(self, beat: Beat, land: Land) -> Bool {
  (move, stick) = (beat.move, beat.stick)
  match self {
    :turtle_over(ground) => land.at(stick.turtle()) == ground
    :goose_over(goose, ground) => land.at(stick.goose(goose)) == ground
    :either_over(ground) => land.at(stick.saffron) == ground or land.at(stick.indigo) == ground
    :no_turn => move is :glide(_)
    :flew(direction) => move == :glide(direction)
    :some_turn => move is :swing(_, _)
    :turned(spin) => move is :swing(_, way) and way == spin
    :swung(goose) => move is :swing(swinger, _) and swinger == goose
  }
}

pub fn all_true_of(remarks: [Remark], beat: Beat, land: Land) -> Bool {
  remarks.all(remark => remark.is_true_of(beat, land))
}

// Everything that the turtle could say about a beat.
pub fn all_about(beat: Beat, land: Land) -> List<Remark> {
  claim all_true_of(result, beat, land)

  // With nothing left out, his remarks give the move away.
  claim every other: Beat {
    if all_true_of(result, other, land) { other.move == beat.move }
  }

  (saffron, indigo) = (land.at(beat.stick.saffron), land.at(beat.stick.indigo))
  var remarks: List<Remark> = match beat.move {
    :glide(direction) => [:no_turn, :flew(direction)]
    :swing(goose, spin) => [:some_turn, :turned(spin), :swung(goose)]
  }

  remarks.push(:turtle_over(land.at(beat.stick.turtle())))
  remarks.push(:goose_over(:saffron, saffron))
  remarks.push(:goose_over(:indigo, indigo))

  // "One of them is over a pond" would mislead if both were.
  if saffron != indigo {
    remarks.push(:either_over(saffron))
    remarks.push(:either_over(indigo))
  }

  remarks
}
