// The lines on the map: the two flight paths so far, and the preview of a move.
import ./attempt { Stretch }
import ./clues { stick_before }
import ./remark { Beat }
import ./scenery { middle, unit }
import ./stick { Goose, Square, Stick }

// Beats that are pinned but not yet flown are drawn faintly. Until the puzzle is solved, those
// before the last two that were flown recede, so that the rings and the ground stand out.
pub view Trail(goose: Goose, pins: Stretch, flown: Int, is_solved: Bool) {
  live first_recent = if is_solved { 0 } else { flown - 2 }

  <g class="trail {goose.name}">
    for i, beat in pins.beats if beat.move.takes(goose) key pins.first + i {
      line = leg(goose, stick_before(pins.start, pins.beats, i), beat)
      <g class.older={pins.first + i < @first_recent} class.later={pins.first + i >= flown}>
        <path class="casing" d={line}/><path class="leg" d={line}/>
      </g>
    }
    <circle
      class="start"
      class.older={@first_recent > pins.first}
      r={if @first_recent > pins.first { 3 } else { 6 }}
      transform={over(pins.start.goose(goose))}
    />
    for i, beat in pins.beats if beat.move.takes(goose) key pins.first + i {
      (index, square) = (pins.first + i, beat.stick.goose(goose))
      if index < @first_recent {
        visits =
          pins.beats[..i].count(it => it.move.takes(goose) and it.stick.goose(goose) == square)
        <OldPin goose={goose} square={square} number={index + 1} earlier_visits={visits}/>
      } else {
        <g class="pin" class.later={index >= flown} transform={over(square)}>
          <circle r="10.5"/>
          <text dy="0.36em">{index + 1}</text>
        </g>
      }
    }
  </g>
}

// It's a dot with a bare number beside it, since a disc would look like a ring's mark. Saffron's
// numbers go in a row above the dot, and Indigo's below.
view OldPin(goose: Goose, square: Square, number: Int, earlier_visits: Int) {
  <g class="pin older" transform={over(square)}>
    <circle r="3"/>
    <text x={17 * earlier_visits - 14} y={if goose == :saffron { -13 } else { 13 }} dy="0.36em">
      {number}
    </text>
  </g>
}

// The arcs that lead to the squares that a goose could swing to.
pub view Arcs(from: Stick, options: List<Beat>) {
  for beat in options key beat.move {
    if beat.move is :swing(goose, _) {
      <path class="arc {goose.name}" d={leg(goose, from, beat)}/>
    }
  }
}

// Where a move would leave all three. It's made of rings, so that the ground shows through.
pub view Ghost(stick: Stick, is_refused: Bool) {
  <g class="preview" class.refused={is_refused}>
    <path class="casing" d="M{place(stick.saffron)}L{place(stick.indigo)}"/>
    <path class="pole" d="M{place(stick.saffron)}L{place(stick.indigo)}"/>
    <g class="turtle" transform={over(stick.turtle())}><Ring/></g>
    for goose in Goose.all {
      <g class={goose.name} transform={over(stick.goose(goose))}><Ring/></g>
    }
  </g>
}

view Ring() {
  <rect class="casing" x="-26" y="-26" width="52" height="52" rx="14"/>
  <rect class="ring" x="-26" y="-26" width="52" height="52" rx="14"/>
}

// One goose's part in one beat, as an SVG path.
fn leg(goose: Goose, from: Stick, beat: Beat) -> Text {
  (start, end) = (place(from.goose(goose)), place(beat.stick.goose(goose)))
  :swing(_, spin) = beat.move else return "M{start}L{end}"
  radius = (F64(unit) * F64(2 * 2 + 4 * 4).sqrt()).to_fixed(1)
  "M{start}A{radius} {radius} 0 0 {if spin == :clockwise { 1 } else { 0 }} {end}"
}

fn place(square: Square) -> Text { "{middle(square.x)} {middle(square.y)}" }

fn over(square: Square) -> Text { "translate({place(square)})" }
