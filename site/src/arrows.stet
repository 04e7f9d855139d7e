// The arrows for moves, which the rings and the commentary share.
import icons { Drawing, Icon }
import ./stick { Direction, Spin }

// Each direction has an icon of its own, since a test can't see one that's turned by a style.
pub view GlideArrow(direction: Direction) { <Icon name={straight(direction)}/> }

pub view SwingArrow(spin: Spin) { <Icon name={curled(spin)}/> }

table straight(direction: Direction) -> Drawing {
  :north => icons.arrow_up
  :east  => icons.arrow_right
  :south => icons.arrow_down
  :west  => icons.arrow_left
}

table curled(spin: Spin) -> Drawing {
  :clockwise     => icons.rotate_cw
  :anticlockwise => icons.rotate_ccw
}
