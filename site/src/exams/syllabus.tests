import ../rules/colony { Colony, Move }
import ../rules/line { all_hold_words }
import ../rules/sitting { Sitting }

expect Set.of(exams.map(exam => exam.puzzle.title)).size == 12

// A pass is saved as a title and its ticks, and an address has the exam's number. So a new title
// would lose players their passes, and a new key or deadline would change their grades.
test "each set exam keeps its number, its title and the ticks that it's graded by" {
  expect exams.map(exam => "{exam.puzzle.title} {exam.key.size}/{exam.puzzle.deadline}") == [
    "Spelling 8/24", "Biology 10/24", "Geography 12/28", "Arithmetic 15/34", "Athletics 12/18",
    "Astronomy 17/38", "Music 20/44", "Chemistry 21/46", "History 22/48", "Art 23/48",
    "Literature 25/48", "Philosophy 26/48",
  ]
}

test "each key spells the teacher's answers, with time to spare" {
  for exam in exams {
    var sitting = Sitting(exam)
    for move in exam.key { expect sitting.play(move) }
    expect sitting.outcome() == :passed and sitting.ticks_left() >= 6
    for line in exam.puzzle.lines { expect line.letters(sitting.colony()) == line.answer.bytes }
  }
}

test "every ant's trail goes through an answer box" {
  for exam in exams {
    for ant in exam.puzzle.start.ants {
      expect ant.trail.squares.any(square => {
        exam.puzzle.lines.any(line => line.index_of(square) is not none)
      })
    }
  }
}

test "trails cross, but never run along together, where one would hide the other" {
  for exam in exams {
    var steps = Set<(Int, Int)>()
    for trail in Set.of(exam.puzzle.start.ants.map(ant => ant.trail.squares)) {
      for place, from in trail {
        to = trail[(place + 1) % trail.size]
        step = (from.column + to.column, from.row + to.row)
        expect not steps.has(step)
        steps.add(step)
      }
    }
  }
}

test "Athletics can't be passed by pinning ants only in the boxes, as its advice says" {
  puzzle = exams[4].puzzle
  var colonies = Set.of([puzzle.start])
  for _ in 0..puzzle.deadline {
    var later = Set<Colony>()
    for colony in colonies {
      later.add(colony.after(:wait))
      for index, ant in colony.ants {
        if puzzle.lines[0].index_of(ant.square()) is not none {
          later.add(colony.after(:sugar(index)))
        }
      }
    }

    colonies = later
  }

  expect puzzle.title == "Athletics"
  for colony in colonies { expect not all_hold_words(puzzle.lines, colony) }
}
