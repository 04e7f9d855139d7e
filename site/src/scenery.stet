// Draws the map. Its colors are in scenery.css.
import ./land { Ground, Land }
import ./stick { Direction, Square, map_size }

// The side of a square, in the drawing's units.
pub const unit = 60
pub const side = unit * map_size

pub fn middle(coordinate: Int) -> Int { coordinate * unit + unit / 2 }

pub view Scenery(land: Land) {
  live water = water_path(land)

  <g class="scenery">
    <rect class="meadow" width={side} height={side}/>
    for square in stick.all_squares() if (square.x + square.y) % 2 == 0 key square.name() {
      <rect class="mown" x={square.x * unit} y={square.y * unit} width={unit} height={unit}/>
    }
    <path class="shore" d={@water}/>
    <path class="water" d={@water}/>
    for square in stick.all_squares() key square.name() {
      <g data-square={square.name()} transform="translate({middle(square.x)} {middle(square.y)})">
        <Feature
          ground={land.at(square)}
          variety={(square.x * square.x * 5 + square.y * 13 + square.x * square.y) % 11 % 3}
        />
      </g>
    }
    <path class="grid" d={grid_path()}/>
  </g>
}

// One square by itself, to go beside some words.
pub view Tile(ground: Ground) {
  <svg class="tile" viewBox="-30 -30 60 60" aria-hidden="true">
    <rect class="meadow" x="-30" y="-30" width="60" height="60" rx="12"/>
    if ground == :pond { <path class="water" d="M0 0h0"/> }
    <Feature ground={ground} variety={0}/>
  </svg>
}

// A thick round pen goes over each pond and on to those beside it, so that they run together.
fn water_path(land: Land) -> Text {
  var path = ""
  for square in stick.all_squares().filter(it => land.at(it) == :pond) {
    start = "M{middle(square.x)} {middle(square.y)}"
    (east, south) = (pond_beside(land, square, :east), pond_beside(land, square, :south))
    path.add("{start}h{if east is none { 0 } else { unit }}")
    if south is not none { path.add("{start}v{unit}") }

    // Four ponds in a block would otherwise leave an island between them.
    if east is some(corner)
        and south is not none
        and pond_beside(land, corner, :south) is not none {
      path.add("{start}l{unit} {unit}")
    }
  }

  path
}

fn pond_beside(land: Land, square: Square, direction: Direction) -> Square? {
  next = try square.next(direction)
  if land.at(next) == :pond { next } else { none }
}

fn grid_path() -> Text {
  var path = ""
  for line in 1..map_size { path.add("M{line * unit} 0v{side}M0 {line * unit}h{side}") }
  path
}

// The variety is from 0 to 2, and only keeps neighbors from looking the same.
view Feature(ground: Ground, variety: Int) {
  <g class={ground.name} transform="scale({if variety == 1 { -1 } else { 1 }} 1)">
    match ground {
      :grass => <Grass has_flowers={variety == 2}/>
      :pond => <Ripples has_lily={variety == 2}/>
      :roof => <House is_tall={variety == 2}/>
      :trees => <Trees is_pine={variety == 2}/>
    }
  </g>
}

view Grass(has_flowers: Bool) {
  <path class="tuft" d="M-12 -6l-3 -5m3 5v-7m0 7l3 -5"/>
  if has_flowers {
    <path class="daisies" d="M8 9h0m7 -5h0m-1 11h0"/>
  } else {
    <path class="tuft" d="M11 14l-3 -5m3 5v-7m0 7l3 -5"/>
  }
}

view Ripples(has_lily: Bool) {
  <path class="ripple" d="M-14 -6q4 -4 8 0t8 0"/>
  if has_lily {
    <path class="lily" d="M6 8l6 -3a7 7 0 1 0 0 6z"/>
    <circle class="bloom" cx="3" cy="6" r="2.6"/>
  } else {
    <path class="ripple" d="M-3 8q4 -4 8 0t8 0"/>
  }
}

view House(is_tall: Bool) {
  <ellipse class="shade" cy="19" rx="23" ry="4.5"/>
  <rect class="chimney" x="7" y="-22" width="6" height="14" rx="1"/>
  <rect class="wall" x="-17" y="0" width="34" height="19" rx="1.5"/>
  if is_tall {
    <path class="tiles" d="M-22 4L0 -21L22 4z"/>
    <path class="courses" d="M-7 -10h14M-13 -3h26"/>
  } else {
    <path class="tiles" d="M-22 4l8 -20h28l8 20z"/>
    <path class="courses" d="M-14 -9.5h28M-17 -2.5h34"/>
  }
  <path class="door" d="M-11 19v-7a3.5 3.5 0 0 1 7 0v7z"/>
  <rect class="window" x="3" y="8.5" width="8" height="6" rx="1"/>
}

view Trees(is_pine: Bool) {
  <ellipse class="shade" cy="20" rx="21" ry="4.5"/>
  <path class="trunk" d="M11 4v13M-7 6v14"/>
  if is_pine {
    <path class="far-leaves" d="M11 -23l9 15h-4l7 16h-24l7 -16h-4z"/>
    <path class="leaves" d="M-7 -20l10 16h-4l8 17h-28l8 -17h-4z"/>
  } else {
    <circle class="far-leaves" cx="11" cy="-7" r="12.5"/>
    <circle class="leaves" cx="-7" cy="-3" r="15.5"/>
    <path class="glint" d="M-17 -5a10 10 0 0 1 8 -8"/>
  }
}
