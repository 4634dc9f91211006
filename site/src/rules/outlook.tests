import ../exams/syllabus
import ./samples

fn words_after(moves: Str) -> List<Text> {
  possible_words(samples.exam().puzzle.lines[0], samples.colony_after(moves), words.listed)
}

test "sugar rules out the words that disagree with it, or need an ant that it has stopped" {
  expect words_after("") == ["SOP", "TOP"]
  expect words_after(". 0") == ["TOP"]
  expect words_after("0") == ["SOP"]
  expect words_after("1") == []
}

test "a line is spoiled once every word is ruled out, and not just the teacher's" {
  puzzle = samples.exam().puzzle
  line = puzzle.lines[0]
  spoiled = ["", ". 0", "0", "1", "0 3"].map(moves => {
    is_spoiled(line, samples.colony_after(moves), shortlist(puzzle, line))
  })

  expect spoiled == [false, false, false, true, true]
}

test "two lumps can fence ants off from their boxes" {
  puzzle = syllabus.exams[2].puzzle
  var colony = puzzle.start
  for move in samples.moves(". . . . 0") { colony = colony.after(move) }
  expect possible_words(puzzle.lines[0], colony, ["LAKE"]) == ["LAKE"]

  // L is pinned in the first box while K is out on the far side of its trail.
  line = puzzle.lines[0]
  while colony.ants[3].square() != line.box(0)
      or line.index_of(colony.ants[1].square()) is not none {
    colony = colony.after(:wait)
  }

  colony = colony.after(:sugar(3))
  expect line.letters(colony) == "L__E".bytes and possible_words(line, colony, ["LAKE"]) == []
}

test "a forecast has each new square once, and allows for turning back" {
  arrivals = forecast(samples.colony_after(". 0"), 3, 4)
  expect arrivals.map(it => (it.square.column, it.square.row, it.in_ticks))
    == [(0, 2, 1), (0, 3, 2), (1, 3, 3), (1, 2, 4)]
  expect forecast(samples.colony_after(". 0"), 0, 9) == []
}

type ExamIndex = Int where 0 <= it < 12
type AntIndex = Int where 0 <= it < 13

test "no ant ever gets out of its reach" (exam: ExamIndex, lumps: List<AntIndex>) {
  var colony = syllabus.exams[exam].puzzle.start
  for ant in lumps[..min(lumps.size, 5)] { colony = colony.after(:wait).after(Move.sugar(ant)) }
  reaches = colony.ants.map(ant => reach(ant, colony))
  for _ in 0..40 {
    colony = colony.after(:wait)
    for i, ant in colony.ants { expect reaches[i].has(ant.square()) }
  }
}

test "the teacher's answers stay possible all through each key" {
  for exam in syllabus.exams {
    var colony = exam.puzzle.start
    for move in exam.key {
      colony = colony.after(move)
      for line in exam.puzzle.lines {
        expect possible_words(line, colony, [line.answer]) == [line.answer]
      }
    }
  }
}
