// The setter's Fogs, as the slow solver sees them.
import ./attempt { Attempt, Notes }
import ./clues { Clues }
import ./hint
import ./model
import ./place_hint
import ./setter { Level, Puzzle }
import ./stick { Move, Stick, Way }

fn sticks(fog: Puzzle) -> List<Stick> { [fog.clues.start] + fog.flight.map(beat => beat.stick) }

fn one_on(number: Int, way: Way) -> Int {
  if way == :forward { number + 1 } else { number - 1 }
}

// Where each way of going one more step would end.
fn go_on(given: Clues, number: Int, sticks_now: [Stick], way: Way) -> List<Stick> {
  sticks_now.flat_map(here => model.steps(given, number, here, way))
}

// No wrong step leads to an end or lasts for two more, and a beat has at most eight false leads.
fn is_fair_step(given: Clues, right: [Stick], number: Int, way: Way) -> Bool {
  var reached = one_on(number, way), leads = 0
  var wrong = model.steps(given, number, right[number], way).filter(it => it != right[reached])
  for _ in 0..2 {
    if reached == 0 or reached == 10 { break }
    leads += wrong.size
    wrong = go_on(given, reached, wrong, way)
    reached = one_on(reached, way)
  }

  wrong.is_empty() and leads <= 8
}

fn is_fair(given: Clues, right: [Stick], clearing: Int) -> Bool {
  wrong = model.places(given, clearing).filter(it => it != right[clearing])
  List.filled_by(10, i => i).all(i => {
    if i < clearing {
      is_fair_step(given, right, i + 1, :backward)
    } else {
      is_fair_step(given, right, i, :forward)
    }
  })
    and Way.all.all(way => {
      go_on(given, one_on(clearing, way), go_on(given, clearing, wrong, way), way).is_empty()
    })
}

test "from every take-off just one flight fits a Fog, and two to four places fit its clearing" {
  set_time_limit(180s)
  var clearings = Set<Int>(), maps = Set<Text>()
  for seed in 0..200 {
    fog = setter.set(:fog, seed)
    expect fog.flight.size == 10 and model.solutions_from_anywhere(fog.clues) == [sticks(fog)]
    expect 2 <= model.places(fog.clues, fog.clearing).size <= 4
    clearings.add(fog.clearing)
    maps.add(fog.clues.land.rows.flat_map(row => row.map(ground => ground.name)).join(""))
  }

  expect clearings == Set.of([4, 5, 6, 7]) and maps.size == 200
}

test "a Fog can be deduced, and no remark could go but the clearing's three" (seed: Int) {
  fog = setter.set(:fog, seed)
  expect is_fair(fog.clues, sticks(fog), fog.clearing)
  var named = 0
  for index, remarks in fog.clues.commentary {
    for position, said in remarks {
      if index + 1 == fog.clearing and said is :turtle_over(_) | :goose_over(_, _) {
        named += 1
        continue
      }

      var fewer = copy fog.clues
      _ = fewer.commentary[index].remove(position)
      expect not is_fair(fewer, sticks(fog), fog.clearing)
    }
  }

  expect named == 3
}

test "a Fog's map is no other level's" {
  expect Level.all.count(level => setter.set(level, 7).clues.land == setter.set(:fog, 7).clues.land)
    == 1
}

type Act = place(u8) | cross_place(u8) | pin(Way, Move) | cross(Way, Move) | hint(Way)

fn take_hint(edit work: Attempt, way: Way) {
  if place_hint.next_for(work) is some(given) {
    given.apply(edit work)
  } else if hint.next_for(work, way) is some(given) {
    given.apply(edit work)
  }
}

test "whatever is done to a Fog is saved, and hints alone then finish it" (
  seed: u16,
  acts: List<Act>,
  last_way: Way,
) {
  fog = setter.set(:fog, seed)
  var work = attempt.resume(fog, Notes {})
  places = fog.places()
  for act in acts {
    match act {
      :place(n) => _ = work.pin_place(places[n % places.size], is_agreed: true)
      :cross_place(n) => work.set_place_crossed(places[n % places.size], true, is_agreed: true)
      :pin(way, move) => if work.place is not none {
        _ = work.pin_move(way, work.pinned(way).size, move)
      }
      :cross(way, move) => if work.place is not none {
        work.set_move_crossed(way, work.pinned(way).size, move, true)
      }
      :hint(way) => take_hint(edit work, way)
    }

    expect attempt.resume(fog, work.notes()) == work
  }

  for _ in 0..9 * 11 { take_hint(edit work, last_way) }
  expect work.is_solved()
    and work.stretch() == attempt.Stretch { first: 0, start: fog.clues.start, beats: fog.flight }
}
