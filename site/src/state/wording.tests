import ../exams/syllabus
import ../rules/exam { Exam }
import ../rules/samples

fn said(exam: Exam, moves: Str, ant: Int) -> Text {
  played = samples.moves(moves)
  before = Sitting.restored(exam, played, played.size) else panic("those moves aren't allowed")
  var after = copy before
  expect after.take_back(ant)
  about_taking_back(ant, before, after)
}

test "every lump that lands elsewhere is named, with a number if its letter is shared" {
  expect said(syllabus.exams[0], ". 0 . . . 1 . . . 2", 0)
    == "T is free again. The lumps of N and A now land elsewhere."
  expect said(syllabus.exams[5], "4 . . . . . . . 7", 4)
    == "O (ant 5) is free again. The lump of O (ant 8) now lands elsewhere."
}

test "a pass is announced, and so is a lump that came after it" {
  expect said(samples.crowded(), ". 0 . 4 . 2 . . . 1 . 3", 4)
    == "Z is free again. The lump of P now lands elsewhere. The page passes at tick 10. The lump of S has left the timeline."
}
