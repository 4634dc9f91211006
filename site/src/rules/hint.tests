import random
import ../exams/syllabus
import ./colony { Colony }
import ./exam { Exam, Puzzle }
import ./line { all_hold_words }
import ./samples

fn sitting_after(exam: Exam, moves: [Move]) -> Sitting {
  var sitting = Sitting(exam)
  for move in moves { sitting.play(move) }
  sitting
}

fn hint_after(moves: Str) -> Hint? {
  sitting = sitting_after(samples.exam(), samples.moves(moves))
  next_step(sitting, plan(sitting, []))
}

const first_box = Square { column: 1, row: 1 }

test "the first hint comes from the key" {
  expect hint_after("") == some(Hint.sugar(0, 1, first_box))
}

test "a hint carries on with another word, once the teacher's answer is out of reach" {
  expect hint_after("0 .") is some(:sugar(_, _, _))
  expect hint_after("0 . . 3 . 2 . .") == some(Hint.sugar(1, 1, Square { column: 2, row: 1 }))
}

test "a hint carries on with another word, if the teacher's answers can't be finished in time" {
  spelling = sitting_after(syllabus.exams[0], samples.moves(". . . . . ."))
  expect next_step(spelling, plan(spelling, [])) is some(:sugar(_, _, _))

  // This page is two lumps from a pass.
  moves = ". 8 6 . . 0 3 . . . . . . . . . . . 7 . . . 1 . . . 5 . . . . . . . . . ."
  art = sitting_after(syllabus.exams[9], samples.moves(moves))
  expect art.exam.puzzle.is_solved_by(samples.moves("{moves} . 2 . . 9"))
  expect next_step(art, plan(art, [])) is some(:sugar(_, _, _))
}

test "a hint rewinds only as far as the lump that spoiled things" {
  expect hint_after("0 . . 3 1 . .") == some(Hint.rewind(3))
}

type ExamIndex = Int where 0 <= it < 12
type Muddle = Int where 0 <= it < 30

test "following the hints passes the exam, from any muddle" (
  exam: ExamIndex,
  muddle: List<Muddle>,
) {
  set_time_limit(3m)
  moves = muddle.map(ant => if ant < 13 { Move.sugar(ant) } else { Move.wait })
  var sitting = sitting_after(syllabus.exams[exam], moves), known = List<Move>()
  for _ in 0..16 {
    if sitting.outcome() == :passed { break }
    known = plan(sitting, known)
    match next_step(sitting, known) else panic("there's no hint") {
      :rewind(ticks) => sitting.go_to(sitting.tick - ticks)
      :sugar(ant, in_ticks, square) => {
        for _ in 0..in_ticks { expect sitting.play(:wait) }
        expect sitting.play(:sugar(ant)) and sitting.colony().ants[ant].square() == square
      }
    }
  }

  expect sitting.outcome() == :passed
}

// The ways to drop sugar in a box that don't bring on the warning that no word fits.
fn sound_lumps(puzzle: Puzzle, colony: Colony, shortlisted: [Text]) -> List<Move> {
  puzzle.free_in_boxes(colony).map(ant => Move.sugar(ant)).filter(move => {
    not puzzle.lines.any(line => outlook.is_spoiled(line, colony.after(move), shortlisted))
  })
}

// Tries every series of waits and sound lumps that there's time for.
fn can_pass_in_boxes(sitting: Sitting, shortlisted: [Text]) -> Bool {
  puzzle = sitting.exam.puzzle
  var colonies = Set.of([sitting.colonies[sitting.tick]])
  for _ in 0..sitting.ticks_left() {
    var later = Set<Colony>()
    for colony in colonies {
      later.add(colony.after(:wait))
      for move in sound_lumps(puzzle, colony, shortlisted) {
        if all_hold_words(puzzle.lines, colony.after(move)) { return true }
        later.add(colony.after(move))
      }
    }

    colonies = later
  }

  false
}

test "in the first term, a hint never says to rewind a page that sugar in the boxes could pass" {
  exam = syllabus.exams[each(0..6)]
  var dice = random.new(each(0..40)), sitting = Sitting(exam)
  shortlisted = exam.puzzle.lines.flat_map(line => outlook.shortlist(exam.puzzle, line))
  while sitting.outcome() == :writing {
    if next_step(sitting, plan(sitting, [])) is some(:rewind(_)) {
      expect not can_pass_in_boxes(sitting, shortlisted)
      return
    }

    lump = dice.choice(sound_lumps(exam.puzzle, sitting.colony(), shortlisted))
    sitting.play(if dice.chance(0.4) { lump else :wait } else { :wait })
  }
}
