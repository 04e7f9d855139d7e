// Draws the geese, the stick and the turtle from above. Each is drawn facing east, and then turned.
import math { pi }
import ./motion { Flier, Pose }
import ./scenery { unit }
import ./stick { Goose }

pub view Fliers(pose: Pose) {
  live turtle = pose.turtle()
  live reach = (pose.indigo.at - pose.saffron.at).length() * F64(unit) / 2.0

  <g class="fliers">
    <g class="turtle" transform={placement(@turtle)}>
      <Turtle/>
      <path class="bark" d="M0 {-@reach}V{@reach}M0 -62l9 -11M0 74l-8 9"/>
      <path class="wood" d="M0 {-@reach}V{@reach}M0 -62l9 -11M0 74l-8 9"/>
      <path class="leaf" d="M9 -73q1 -12 13 -13q0 12 -13 13z"/>
      <path class="skin" d="M-4 -21a4.5 4.5 0 1 0 0.1 0zM-4 12a4.5 4.5 0 1 0 0.1 0z"/>
    </g>
    <Bird goose={:saffron} flier={pose.saffron}/>
    <Bird goose={:indigo} flier={pose.indigo}/>
  </g>
}

fn placement(flier: Flier) -> Text {
  (x, y) = ((flier.at.x + 0.5) * F64(unit), (flier.at.y + 0.5) * F64(unit))
  "translate({x.to_fixed(1)} {y.to_fixed(1)}) rotate({(flier.heading * 180.0 / pi).to_fixed(1)})"
}

const wing = "M9 -4C15 -15 11 -28 -3 -39C-4 -34 -5 -32 -8 -30C-7 -26 -8 -24 -11 -22C-9 -18 -10 -16 -12 -13C-9 -10 -9 -7 -8 -4z"

view Bird(goose: Goose, flier: Flier) {
  <g class="goose {goose.name}" transform={placement(flier)}>
    <g class="wings">
      <path d={wing}/>
      <path d={wing} transform="scale(1 -1)"/>
    </g>
    <path class="beak" d="M30 -3l9 3l-9 3z"/>
    <path
      class="down"
      d="M-24 0C-15 -10 4 -12 13 -4Q17 -2.5 22 -3C26 -7 33 -4 33 0C33 4 26 7 22 3Q17 2.5 13 4C4 12 -15 10 -24 0z"
    />
    <path class="collar" d="M16 -3v6"/>
    <path class="eyes" d="M28 -2.5h0M28 2.5h0"/>
  </g>
}

view Turtle() {
  <g transform="translate(-6 0)">
    <path class="skin" d="M-15 -3l-9 3l9 3z"/>
    <ellipse class="skin" cx="-12" cy="-13" rx="6" ry="4" transform="rotate(40 -12 -13)"/>
    <ellipse class="skin" cx="-12" cy="13" rx="6" ry="4" transform="rotate(-40 -12 13)"/>
    <ellipse class="skin" cx="21" rx="8.5" ry="7"/>
    <path class="eyes" d="M24 -3.5h0M24 3.5h0"/>
    <ellipse class="shell" rx="17" ry="15"/>
    <path
      class="plates"
      d="M-8 0l4 -7h8l4 7l-4 7h-8zM-8 0h-8M8 0h8M-4 -7l-4 -6M4 -7l4 -6M-4 7l-4 6M4 7l4 6"
    />
  </g>
}
