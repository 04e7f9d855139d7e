// Helpers that read and write squares, sticks and maps by name.
import ./land { Ground, Land }
import ./stick { Square, Stick }

// Reads a name such as "C7".
pub fn square(name: Str) -> Square {
  Square { x: Int(name[0] - 'A'), y: (name[1..].to_int() else panic("no row")) - 1 }
}

pub fn stick_at(saffron: Str, indigo: Str) -> Stick {
  stick.between(square(saffron), square(indigo)) else panic("the stick doesn't fit")
}

pub fn ends(stick: Stick) -> Text { "{stick.saffron.name()}-{stick.indigo.name()}" }

// Reads a name such as "H6-D8", which has Saffron's square first.
pub fn place(name: Str) -> Stick {
  (saffron, indigo) = name.cut('-')
  stick_at(saffron, indigo else panic("no Indigo"))
}

// A land that's all grass, apart from these squares.
pub fn land_with(squares: [(Str, Ground)]) -> Land {
  var land = Land {}
  for (name, ground) in squares {
    spot = square(name)
    land.rows[spot.y][spot.x] = ground
  }

  land
}
