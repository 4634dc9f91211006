// The list of exams, with the best grade for each.
import ../exams/syllabus
import ../rules/exam { Exam }
import ../state/progress
import ../state/timetable { Choice }
import ./handout { Handout }

pub view ReportCard(on.close) {
  fn choose(choice: Choice) {
    timetable.open(choice)
    on.close()
  }

  <Handout title="Report card" on.close={on.close()}>
    <p class="tally">
      "{progress.passed_count} of {syllabus.exams.size} passed. Sit them in any order."
    </p>
    <ol class="subjects">
      for i, exam in syllabus.exams key i {
        <li>
          <button
            class="plain"
            aria-current={timetable.chosen == :set(i + 1)}
            on.click={choose(:set(i + 1))}
          >
            <Subject exam={exam} number={i + 1}/>
          </button>
        </li>
      }
    </ol>
    <button class="plain recurring" on.click={choose(:dream(progress.next_dream))}>
      <span>
        <b>"Dream {progress.next_dream}"</b>
        <small>"The dream recurs, with new questions and new ants each time."</small>
      </span>
    </button>
  </Handout>
}

view Subject(exam: Exam, number: Int) {
  <span>
    <b>"{number}. {exam.paper.title}"</b>
    <small>
      match progress.best_ticks(exam) {
        some(ticks) => "Passed in {ticks} ticks"
        none => "{exam.paper.start.ants.size} ants"
      }
    </small>
  </span>
  if progress.best_grade(exam) is some(best) { <span class="grade">{best.letter}</span> }
}
