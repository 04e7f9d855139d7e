// The lines on the map: the two flight paths so far, and the preview of a move.
import ./attempt { Stretch }
import ./clues { stick_before }
import ./remark { Beat }
import ./scenery { middle, unit }
import ./stick { Goose, Square, Stick, Way }

// Beats that are pinned beyond the geese are drawn faintly. Until the puzzle is solved, those
// before the last two that they came by recede, so that the rings and the ground stand out.
pub view Trail(goose: Goose, pins: Stretch, flown: Int, way: Way, is_solved: Bool) {
  // How many beats the geese have gone since the one at this index.
  fn age(index: Int) -> Int {
    if way == :forward { flown - 1 - index } else { index - flown }
  }

  fn is_older(index: Int) -> Bool { not is_solved and age(index) >= 2 }

  live start = pins.start.goose(goose)

  <g class="trail {goose.name}">
    for i, beat in pins.beats if beat.move.takes(goose) key pins.first + i {
      line = leg(goose, stick_before(pins.start, pins.beats, i), beat)
      <g class.older={is_older(pins.first + i)} class.later={age(pins.first + i) < 0}>
        <path class="casing" d={line}/><path class="leg" d={line}/>
      </g>
    }
    if pins.first == 0 {
      <circle
        class="start"
        class.older={is_older(0)}
        class.later={way == :backward and flown > 0}
        r={if is_older(0) { 3 } else { 6 }}
        transform={over(@start)}
      />
    } else if is_older(pins.first - 1) {
      <OldPin goose={goose} square={@start} number={pins.first} earlier_visits={0}/>
    } else {
      <Pin square={@start} number={pins.first} is_later={way == :backward and flown > pins.first}/>
    }
    for i, beat in pins.beats if beat.move.takes(goose) key pins.first + i {
      (index, square) = (pins.first + i, beat.stick.goose(goose))
      if is_older(index) {
        visits = pins.beats[..i].count(
          it => it.move.takes(goose) and it.stick.goose(goose) == square
        ) + if pins.first > 0 and square == @start { 1 } else { 0 }
        <OldPin goose={goose} square={square} number={index + 1} earlier_visits={visits}/>
      } else {
        <Pin square={square} number={index + 1} is_later={age(index) < 0}/>
      }
    }
  </g>
}

view Pin(square: Square, number: Int, is_later: Bool) {
  <g class="pin" class.later={is_later} transform={over(square)}>
    <circle r="10.5"/>
    <text dy="0.36em">{number}</text>
  </g>
}

// It's a dot with a bare number beside it, since a disc would look like a ring's mark. Saffron's
// numbers go in a row above the dot, and Indigo's below.
view OldPin(goose: Goose, square: Square, number: Int, earlier_visits: Int) {
  <g class="pin older" transform={over(square)}>
    <circle r="3"/>
    <text x={17 * earlier_visits - 14} y={if goose == :saffron { -13 } else { 13 }} dy="0.36em">
      {number}
    </text>
  </g>
}

// The arcs that lead to the squares that a goose could swing to, or could have swung from.
pub view Arcs(from: Stick, options: List<Beat>, way: Way) {
  for beat in options key beat.move {
    if beat.move is :swing(goose, _) {
      line = if way == :forward {
        leg(goose, from, beat)
      } else {
        leg(goose, beat.stick, Beat { ..beat, stick: from })
      }
      <path class="arc {goose.name}" d={line}/>
    }
  }
}

// A place that a hint has drawn. Each goose keeps to her own corner of a square, since another
// place may have the two of them the other way round.
pub view Candidate(stick: Stick, is_crossed: Bool) {
  fn corner(goose: Goose) -> Text {
    (square, shift) = (stick.goose(goose), if goose == :saffron { -14 } else { 14 })
    "{middle(square.x) + shift} {middle(square.y) + shift}"
  }

  <g class="candidate" class.ruled-out={is_crossed}>
    <path class="casing" d="M{corner(:saffron)}L{corner(:indigo)}"/>
    <path class="bar" d="M{corner(:saffron)}L{corner(:indigo)}"/>
    for goose in Goose.all {
      <g class={goose.name} transform="translate({corner(goose)})">
        <circle r="11"/>
        if is_crossed { <path class="strike" d="M-5 -5l10 10m0 -10l-10 10"/> }
      </g>
    }
  </g>
}

// Where a move would leave all three. It's made of outlines, so that the ground shows through.
pub view Ghost(stick: Stick, is_refused: Bool) {
  <g class="preview" class.refused={is_refused}>
    <path class="casing" d="M{coordinates(stick.saffron)}L{coordinates(stick.indigo)}"/>
    <path class="pole" d="M{coordinates(stick.saffron)}L{coordinates(stick.indigo)}"/>
    <g class="turtle" transform={over(stick.turtle())}><Outline/></g>
    for goose in Goose.all {
      <g class={goose.name} transform={over(stick.goose(goose))}><Outline/></g>
    }
  </g>
}

view Outline() {
  <rect class="casing" x="-26" y="-26" width="52" height="52" rx="14"/>
  <rect class="ring" x="-26" y="-26" width="52" height="52" rx="14"/>
}

// One goose's part in one beat, as an SVG path.
fn leg(goose: Goose, from: Stick, beat: Beat) -> Text {
  (start, end) = (coordinates(from.goose(goose)), coordinates(beat.stick.goose(goose)))
  :swing(_, spin) = beat.move else return "M{start}L{end}"
  radius = (F64(unit) * F64(2 * 2 + 4 * 4).sqrt()).to_fixed(1)
  "M{start}A{radius} {radius} 0 0 {if spin == :clockwise { 1 } else { 0 }} {end}"
}

// The middle of a square, in the drawing's units.
fn coordinates(square: Square) -> Text { "{middle(square.x)} {middle(square.y)}" }

fn over(square: Square) -> Text { "translate({coordinates(square)})" }
