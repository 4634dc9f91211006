import crc
import ../rules/sitting { Sitting }
import ../rules/words

test "every question's answer is a listed word" {
  for (answer, _) in questions { expect words.listed.has(answer) }
}

test "a dream is the same each time, and differs from the next" {
  expect dream(7) == dream(7) and dream(7).paper.lines != dream(8).paper.lines
}

test "a dream has new questions, and a key that answers them with time to spare" {
  exam = dream(each(1..=60))
  expect patterns.all(pattern => pattern.exam()?.paper.start != exam.paper.start)
  var sitting = Sitting(exam)
  for move in exam.key { expect sitting.play(move) }
  expect sitting.outcome() == :passed and sitting.ticks_left() >= 10
  for line in exam.paper.lines { expect line.letters(sitting.colony()) == line.answer.bytes }
}

test "every trail of a dream goes through an answer box, and no box is on two lines" {
  paper = dream(each(1..=60)).paper
  boxes = paper.lines.flat_map(line => List.filled_by(line.size(), index => line.box(index)))
  expect paper.lines.size > 1 and Set.of(boxes).size == boxes.size
  for ant in paper.start.ants { expect ant.trail.squares.any(square => boxes.has(square)) }
}

fn summary(exam: Exam) -> Text {
  answers = exam.paper.lines.map(line => line.answer)
  ants = exam.paper.start.ants.map(ant => {
    "{Char(ant.letter)}{ant.square().column},{ant.square().row}{ant.heading.name[..1]}"
  })

  key = exam.key.map(move => if move is :sugar(ant) { "{ant}" } else { "." })
  "{answers.join(" ")} | {ants.join(" ")} | {key.join(" ")} | {exam.paper.deadline}"
}

// Addresses are shared and grades are saved by a dream's number. So a change to the questions, the
// set exams or the search mustn't quietly turn it into another puzzle.
test "a dream's number gives the same exam as it always has" {
  expect summary(dream(42))
    == "ICE FOX | E3,0f F2,5b X2,1b O6,1b C1,5b I3,4b | . 1 . . . . . . . 4 . 5 . . . . 3 2 . . . . . 0 | 48"

  var checksum: u32 = 0
  for number in 1..=60 { checksum = crc.crc32(checksum, summary(dream(number))) }
  expect checksum == 3_960_894_428
}
