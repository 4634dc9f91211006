import ../exams/syllabus
import ./exam { Exam }
import ./samples

fn sitting_after(exam: Exam, moves: [Move]) -> Sitting {
  var sitting = Sitting(exam)
  for move in moves { sitting.play(move) }
  sitting
}

fn hint_after(moves: Str) -> Hint? {
  sitting = sitting_after(samples.exam(), samples.moves(moves))
  next_step(sitting, plan(sitting, []))
}

const first_box = Square { column: 1, row: 1 }

test "the first hint comes from the key" {
  expect hint_after("") == some(Hint.sugar(0, 1, first_box))
}

test "a hint carries on with another word, once the teacher's answer is out of reach" {
  expect hint_after("0 .") is some(:sugar(_, _, _))
  expect hint_after("0 . . 3 . 2 . .") == some(Hint.sugar(1, 1, Square { column: 2, row: 1 }))
}

test "a hint carries on with another word, if the teacher's answers can't be finished in time" {
  spelling = sitting_after(syllabus.exams[0], samples.moves(". . . . . ."))
  expect next_step(spelling, plan(spelling, [])) is some(:sugar(_, _, _))

  // This page is two lumps from a pass.
  moves = ". 8 6 . . 0 3 . . . . . . . . . . . 7 . . . 1 . . . 5 . . . . . . . . . ."
  art = sitting_after(syllabus.exams[9], samples.moves(moves))
  expect art.exam.paper.is_solved_by(samples.moves("{moves} . 2 . . 9"))
  expect next_step(art, plan(art, [])) is some(:sugar(_, _, _))
}

test "a hint rewinds only as far as the lump that spoiled things" {
  expect hint_after("0 . . 3 1 . .") == some(Hint.rewind(3))
}

type ExamIndex = Int where 0 <= it < 12
type Muddle = Int where 0 <= it < 30

test "following the hints passes the exam, from any muddle" (
  exam: ExamIndex,
  muddle: List<Muddle>,
) {
  set_time_limit(3m)
  moves = muddle.map(ant => if ant < 13 { Move.sugar(ant) } else { Move.wait })
  var sitting = sitting_after(syllabus.exams[exam], moves), known = List<Move>()
  for _ in 0..16 {
    if sitting.outcome() == :passed { break }
    known = plan(sitting, known)
    match next_step(sitting, known) else panic("there's no hint") {
      :rewind(ticks) => sitting.go_to(sitting.tick - ticks)
      :sugar(ant, in_ticks, square) => {
        for _ in 0..in_ticks { expect sitting.play(:wait) }
        expect sitting.play(:sugar(ant)) and sitting.colony().ants[ant].square() == square
      }
    }
  }

  expect sitting.outcome() == :passed
}
