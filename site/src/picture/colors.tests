import ../exams/syllabus

test "two ants wear the same color exactly when they share a trail" {
  for exam in syllabus.exams {
    colony = exam.puzzle.start
    for one in colony.ants {
      for other in colony.ants {
        expect (pencil_for(one, colony) == pencil_for(other, colony)) == (one.trail == other.trail)
      }
    }
  }
}
