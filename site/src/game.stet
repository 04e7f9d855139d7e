// The state of the game.
import ./setter

pub live puzzle = setter.set(:errand, 1)
