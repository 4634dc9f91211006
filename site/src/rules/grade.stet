// What a pass is worth.
import ./exam { Exam }

pub table Grade | letter: Str {
  c             | "C"
  b             | "B"
  a             | "A"
  top           | "A+"
}

// Matching the key earns an A+. The ticks between that and the deadline are shared out in thirds.
pub fn grade(exam: Exam, ticks: Int) -> Grade {
  claim (result == :top) == (ticks <= exam.key.size)

  late = ticks - exam.key.size
  slack = exam.paper.deadline - exam.key.size
  if late <= 0 { return :top }
  if 3 * late <= slack { return :a }
  if 3 * late <= 2 * slack { :b } else { :c }
}

pub proof fn finishing_sooner_never_hurts(exam: Exam, sooner: Int, later: Int) {
  claim if sooner <= later { Int(grade(exam, sooner)) >= Int(grade(exam, later)) }
}
