import ./samples

fn sitting_after(moves: Str) -> Sitting {
  var sitting = Sitting(samples.exam())
  for move in samples.moves(moves) { expect sitting.play(move) }
  sitting
}

test "the key passes on its last move, and then nothing more can be played" {
  var sitting = sitting_after(". 0 . . . 2 . . .")
  expect sitting.outcome() == :writing
  expect sitting.play(:sugar(1)) and sitting.outcome() == :passed
  expect not sitting.play(:wait) and sitting.tick == 10
}

test "moves that aren't a solution are refused, or leave the page unfinished" {
  expect sat(samples.exam(), samples.moves(". 0 . . . 2"))?.outcome() == :writing
  expect sat(samples.exam(), samples.moves(". 0 0")) is none
  expect sat(samples.exam(), samples.moves("{samples.top.key} .")) is none
}

test "the page is collected at the deadline, and a rewind gets it back" {
  var sitting = sitting_after("")
  sitting.go_to(99)
  expect sitting.tick == 16 and sitting.outcome() == :collected
  expect not sitting.play(:sugar(0))
  sitting.go_to(15)
  expect sitting.outcome() == :writing
}

test "an ant can't be given sugar twice" {
  var sitting = sitting_after("0")
  expect not sitting.play(:sugar(0)) and sitting.tick == 1
}

test "going forward repeats what was rewound, until another move is made" {
  var sitting = sitting_after(samples.top.key)
  sitting.go_to(-5)
  expect sitting.colony() == samples.exam().puzzle.start
  sitting.play(:wait)
  sitting.go_to(16)
  expect sitting.tick == 10 and sitting.outcome() == :passed

  sitting.go_to(1)
  sitting.play(:wait)
  sitting.go_to(16)
  expect sitting.colony().ants.all(ant => not ant.is_pinned)
}

test "the key replays a move at a time, and stops at its pass" {
  var sitting = Sitting.of_key(samples.exam())
  for move in samples.moves(samples.top.key) { expect sitting.replay() == move }
  expect sitting.outcome() == :passed and sitting.replay() is none and sitting.tick == 10
}

test "going forward stops where it's asked to, and waits once the rewound moves run out" {
  var sitting = sitting_after(". 0 . 2")
  sitting.go_to(1)
  sitting.go_to(3)
  expect sitting.tick == 3 and sitting.colony() == samples.colony_after(". 0 .")
  sitting.go_to(6)
  expect sitting.tick == 6 and sitting.moves == samples.moves(". 0 . 2 . .")
}

type AntIndex = Int where 0 <= it < 4
type Tick = Int where 0 <= it <= 16
type Step = wait | sugar(AntIndex) | rewind(Tick)

test "however it's rewound, the page is as if only the kept moves had been played" (
  steps: List<Step>,
) {
  var sitting = sitting_after(""), kept = List<Text>()
  for step in steps {
    match step {
      :wait => if sitting.play(:wait) { kept.push(".") }
      :sugar(ant) => if sitting.play(:sugar(ant)) { kept.push("{ant}") }
      :rewind(tick) => if tick <= kept.size {
        sitting.go_to(tick)
        kept.truncate(tick)
      }
    }

    expect sitting.tick == kept.size and sitting.colony() == samples.colony_after(kept.join(" "))
  }
}

test "a lump is the key's until the player drops it by hand, or goes another way" {
  var sitting = Sitting.of_key(samples.exam())
  sitting.go_to(5)
  expect sitting.key_lumps == [1, 5, 9]
  expect sitting.play(:sugar(2)) and sitting.key_lumps == [1, 9]
  expect sitting.play(:sugar(3)) and sitting.key_lumps == [1] and sitting.has_key_sugar()
  sitting.go_to(1)
  expect not sitting.has_key_sugar()
  expect sitting.play(:sugar(0)) and sitting.key_lumps == []
}

test "taking a lump back makes its tick a wait, and keeps the tick and the rewound lumps" {
  var sitting = sitting_after("3 0 . . . 2 . 1"), expected = sitting_after(". 0 . . . 2 . 1")
  sitting.go_to(4)
  expected.go_to(4)
  expect sitting.take_back(3) and sitting == expected
}

test "a lump can't be taken back if it isn't on the page, or the exam is over" {
  (moves, tick, ant) =
    each((". 0", 2, 1), (". 0", 2, 4), (". 0", 1, 0), (". 0", 16, 0), (samples.top.key, 10, 0))
  var sitting = sitting_after(moves)
  sitting.go_to(tick)
  before = copy sitting
  expect not sitting.take_back(ant) and sitting == before
}

// Z's lump keeps P out of the last box.
test "if the lumps that are left spell a pass, the timeline ends there" {
  (tick, stays_at) = each((4, 4), (10, 10), (13, 10))
  moves = samples.moves(". 0 . 4 . 2 . . . 1 . 3 .")
  var sitting = Sitting.restored(samples.crowded(), moves, tick) else panic("they're allowed")
  expect sitting.take_back(4) and sitting.moves == samples.moves(samples.top.key)
  expect sitting.tick == stays_at and sitting.at_end().earned() == :top
}

test "taking back one of the key's lumps leaves the others the key's" {
  var sitting = Sitting.of_key(samples.crowded())
  sitting.go_to(1)
  expect sitting.take_back(4) and sitting.is_copied and not sitting.has_key_sugar()
  sitting.go_to(16)
  expect sitting.outcome() == :passed and sitting.earned() is none
}

test "taking back my lump with none of the key's on the page drops only the key's rewound lumps" {
  var sitting = Sitting.of_key(samples.crowded())
  sitting.go_to(1)
  for move in samples.moves("0 . . . 2") { expect sitting.play(move) }
  sitting.go_to(3)
  expect sitting.take_back(4) and sitting.is_copied and not sitting.has_key_sugar()
  expect sitting.take_back(0) and not sitting.is_copied
  expect sitting.moves == samples.moves(". . . . . 2 . . . .") and sitting.tick == 3
}

test "whichever lumps are taken back, the page is as if only the others had been played" (
  steps: List<(Step, AntIndex?)>,
) {
  var sitting = sitting_after("")
  for (step, chosen) in steps {
    match step {
      :wait => sitting.play(:wait)
      :sugar(ant) => sitting.play(:sugar(ant))
      :rewind(tick) => sitting.go_to(tick)
    }

    ant = chosen else continue
    before = copy sitting
    is_offered = before.outcome() == :writing and before.colony().ants[ant].is_pinned
    expect sitting.take_back(ant) == is_offered
    var expected = sitting_after("")
    for move in before.moves {
      expected.play(if is_offered and move == :sugar(ant) { :wait } else { move })
    }

    expected.go_to(before.tick)
    expect sitting == expected
  }
}
