// Shared links and saved games hold only a level and a seed, so each has to keep its puzzle for
// good. If a test here fails, the change has broken those links and games. Don't record new values.
import codec
import sha256
import test_tabs { css, open_tab }
import ./notation { ends }
import ./playing { pins }
import ./remark { Remark }
import ./setter { Level, Puzzle }
import ./words

// These words are the tests' own, so that the turtle's can change.
fn shorthand(said: Remark) -> Text {
  match said {
    :turtle_over(ground) => "turtle:{ground.name}"
    :goose_over(goose, ground) => "{goose.name}:{ground.name}"
    :either_over(ground) => "either:{ground.name}"
    :no_turn => "straight"
    :flew(direction) => direction.name
    :some_turn => "turned"
    :turned(spin) => spin.name
    :swung(goose) => "{goose.name}:swung"
  }
}

fn map_rows(puzzle: Puzzle) -> List<Text> {
  puzzle.clues.land.rows.map(row => row.map(ground => ground.name[..1]).join(""))
}

// The map, the take-off, and a line for each beat with its remarks.
fn written_out(puzzle: Puzzle) -> Text {
  var lines: List<Text> = [map_rows(puzzle).join(" "), ends(puzzle.clues.start)]
  for index, beat in puzzle.flight {
    lines.push(([ends(beat.stick)] + puzzle.clues.commentary[index].map(shorthand)).join(" "))
  }

  if puzzle.is_fog() { lines.push("clearing:{puzzle.clearing}") }
  lines.join("\n")
}

const far_seeds: [Int; 6] = [999_999, 20270109, 99991231, -1, Int.max_value(), Int.min_value()]

// A small change to the setter alters only a few puzzles, so this covers many.
fn fingerprint(level: Level) -> Text {
  seeds = List.filled_by(150, seed => seed) + far_seeds
  puzzles = seeds.map(seed => written_out(setter.set(level, seed)))
  codec.hex(sha256.sha256(puzzles.join("\n\n"))[..8])
}

test fingerprint {
  :hop       => "70aa5009a99ed3f8"
  :errand    => "c2b98cbf9052e034"
  :crossing  => "b1feea73569b992e"
  :migration => "92f6cb03c7a95fc2"
  :fog       => "93b14c4e686f5606"
}

// When a fingerprint changes, this may show how.
test "the Migration with seed 1 is the one that it has always been" {
  expect written_out(setter.set(:migration, 1)) == """
    gggggggppp gggtgggrgp rrrtttgrgt pprpttgggg gttptrgrrg gttptgtggg pttptppggp ptgprgrtpp gggrrgrpgg ggggrrrrrg
    C6-G8
    C6-E10 turned turtle:pond
    C5-E9 turtle:pond
    A7-E9 anticlockwise indigo:roof
    A6-E8 turtle:trees
    C4-E8 turtle:pond
    C4-G6 turtle:trees indigo:trees either:roof
    C4-G2 turtle:trees
    B4-F2 turtle:trees saffron:pond
    B3-F1 turtle:trees
    C3-G1 east either:roof
    E5-G1 turtle:trees either:trees
    E5-I3
    F5-J3 straight either:roof either:trees
    F5-J7 turtle:grass
    F4-J6 turtle:roof
    E4-I6 west saffron:trees
    """
}

// The tests above run as native code, and a link is opened by the page's JavaScript.
test "an address opens those same puzzles in a browser" with test_tabs {
  set_time_limit(120s)
  tab = open_tab("/")
  for level in Level.all {
    for seed in far_seeds {
      tab.visit("/?level={level.name}&seed={seed}")
      clues = setter.set(level, seed).clues
      expect pins(tab) == if level == :fog { "" } else { ends(clues.start) }
      for index, remarks in clues.commentary {
        expect tab.texts(css(".beat:nth-child({index + 2}) .remark")) == remarks.map(words.fact)
      }
    }
  }
}
