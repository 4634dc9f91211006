// What a pass is worth.
import json { Json }
import ./exam { Exam }

pub table Grade | letter: Str {
  c             | "C"
  b             | "B"
  a             | "A"
  top           | "A+"
}

pub Grade is Json

// Matching the key earns an A+. The ticks between that and the deadline are shared out in thirds.
pub fn grade(exam: Exam, ticks: Int) -> Grade {
  spec par = exam.key.size
  spec deadline = exam.puzzle.deadline
  claim (result == :top) == (ticks <= par)
  claim (result == :a) == (par < ticks and 3 * ticks <= 2 * par + deadline)
  claim (result == :c) == (3 * ticks > par + 2 * deadline)

  if ticks <= exam.key.size { return :top }
  late = ticks - exam.key.size
  slack = exam.puzzle.deadline - exam.key.size
  if late <= slack / 3 { return :a }
  if late <= 2 * slack / 3 { :b } else { :c }
}

pub proof fn finishing_sooner_never_hurts(exam: Exam, sooner: Int, later: Int) {
  claim if sooner <= later { Int(grade(exam, sooner)) >= Int(grade(exam, later)) }
}
