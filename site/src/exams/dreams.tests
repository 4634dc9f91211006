import ../rules/sitting { Sitting }
import ../rules/words

test "every question's answer is a listed word" {
  for (answer, _) in questions { expect words.listed.has(answer) }
}

test "a dream is the same each time, and differs from the next" {
  expect dream(7) == dream(7) and dream(7).paper.lines != dream(8).paper.lines
}

test "a dream has new questions, and a key that answers them with time to spare" {
  exam = dream(each(1..=60))
  expect patterns.all(pattern => pattern.exam()?.paper.start != exam.paper.start)
  var sitting = Sitting(exam)
  for move in exam.key { expect sitting.play(move) }
  expect sitting.outcome() == :passed and sitting.ticks_left() >= 10
  for line in exam.paper.lines { expect line.letters(sitting.colony()) == line.answer.bytes }
}
