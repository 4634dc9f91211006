import crc
import ../rules/sitting { Sitting }
import ../rules/words
import ./syllabus

test "every question's answer is a listed word" {
  for (answer, _) in questions { expect words.listed.has(answer) }
}

test "a dream is the same each time, and differs from the next" {
  expect dream(7) == dream(7) and dream(7).puzzle.lines != dream(8).puzzle.lines
}

test "a dream has new questions, and a key that answers them with time to spare" {
  exam = dream(each(1..=60))
  expect patterns.all(pattern => pattern.exam()?.puzzle.start != exam.puzzle.start)
  var sitting = Sitting(exam)
  for move in exam.key { expect sitting.play(move) }
  expect sitting.outcome() == :passed and sitting.ticks_left() >= 10
  for line in exam.puzzle.lines { expect line.letters(sitting.colony()) == line.answer.bytes }
}

// Hardly any dream runs out of tries, so this allows it fewer.
test "a dream says that its questions have changed only if they all have" {
  (number, tries) = (each(1..=30), each(0, 3, most_tries))
  exam = dream(number, tries: tries)
  asked = syllabus.exams.flat_map(set => set.puzzle.lines.map(line => line.question))
  if exam.puzzle.lines.any(line => asked.has(line.question)) {
    expect exam.puzzle.advice == "You have been in this room before, and nothing has changed."
    expect syllabus.exams.any(set => is_same_puzzle(set, exam))
  } else {
    expect exam.puzzle.advice
      == "You have been in this room before, but the questions have changed."
  }

  expect exam.puzzle.title == "Dream {number}"
}

test "no dream's question is one that a set exam asks" {
  for exam in syllabus.exams {
    for line in exam.puzzle.lines { expect questions.all(it => it.1 != line.question) }
  }
}

fn is_same_puzzle(one: Exam, other: Exam) -> Bool {
  one.puzzle.lines == other.puzzle.lines
    and one.puzzle.start == other.puzzle.start
    and one.key == other.key
    and one.puzzle.deadline == other.puzzle.deadline
}

test "every trail of a dream goes through an answer box, and no box is on two lines" {
  puzzle = dream(each(1..=60)).puzzle
  boxes = puzzle.lines.flat_map(line => List.filled_by(line.size(), index => line.box(index)))
  expect puzzle.lines.size > 1 and Set.of(boxes).size == boxes.size
  for ant in puzzle.start.ants { expect ant.trail.squares.any(square => boxes.has(square)) }
}

fn summary(exam: Exam) -> Text {
  answers = exam.puzzle.lines.map(line => line.answer)
  ants = exam.puzzle.start.ants.map(ant => {
    "{Char(ant.letter)}{ant.square().column},{ant.square().row}{ant.heading.name[..1]}"
  })

  key = exam.key.map(move => if move is :sugar(ant) { "{ant}" } else { "." })
  "{answers.join(" ")} | {ants.join(" ")} | {key.join(" ")} | {exam.puzzle.deadline}"
}

// Addresses are shared and grades are saved by a dream's number. So a change to the questions, the
// set exams or the search mustn't quietly turn it into another puzzle.
test "a dream's number gives the same exam as it always has" {
  expect summary(dream(42))
    == "ICE FOX | E3,0f F2,5b X2,1b O6,1b C1,5b I3,4b | . 1 . . . . . . . 4 . 5 . . . . 3 2 . . . . . 0 | 48"

  for number in [88_972, 390_037, 522_806, 784_139] {
    expect is_same_puzzle(dream(number), syllabus.exams[8])
  }

  var checksum: u32 = 0
  for number in 1..=60 { checksum = crc.crc32(checksum, summary(dream(number))) }
  expect checksum == 3_960_894_428
}

test "a dream's number is found from its title, and from nothing else" {
  expect number_of(title(1)) == 1 and number_of(title(last)) == last
  for name in ["Spelling", "Dream ", "Dream 0", "Dream 07", "Dream +7", "Dream 1000000"] {
    expect number_of(name) is none
  }
}
