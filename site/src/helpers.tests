import ./land { Ground, Land }
import ./stick { Square, Stick }

// Reads a name such as "C7".
pub fn square(name: Str) -> Square {
  Square { x: Int(name[0] - 'A'), y: (name[1..].to_int() else panic("no row")) - 1 }
}

pub fn stick_at(saffron: Str, indigo: Str) -> Stick {
  stick.between(square(saffron), square(indigo)) else panic("the stick doesn't fit")
}

// A land that's all grass, apart from these squares.
pub fn land_with(squares: [(Str, Ground)]) -> Land {
  var land = Land {}
  for (name, ground) in squares {
    place = square(name)
    land.rows[place.y][place.x] = ground
  }

  land
}
