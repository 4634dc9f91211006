// Which exam is being sat. That's kept in the address, so that it can be reloaded or shared.
import router
import ../exams/dreams
import ../exams/syllabus
import ../rules/exam { Exam }
import ./progress

// Both kinds are numbered from 1.
pub type Choice = set(number: Int) | dream(number: Int)

// This is settled when the page loads, so that passing an exam doesn't whisk it away.
var resumed = left_in_progress() else first_unpassed()

pub live chosen: Choice = asked_for() else @resumed

pub live exam: Exam = exam_for(@chosen)

pub live heading: Text = match @chosen {
  :set(number) => "Paper {number} of {syllabus.exams.size}"
  :dream(_) => "Recurring"
}

// After the last set exam come any that were skipped, and then the dreams.
pub live next: Choice = match @chosen {
  :set(number) if number < syllabus.exams.size => :set(number + 1)
  :dream(number) if number < dreams.last => :dream(number + 1)
  else => first_unpassed()
}

fn exam_for(choice: Choice) -> Exam {
  match choice {
    :set(number) => syllabus.exams[number - 1]
    :dream(number) => dreams.dream(number)
  }
}

// The paper that was last changed, if it's in progress.
fn left_in_progress() -> Choice? {
  title = try progress.last_changed_title()
  choice: Choice = match syllabus.exams.find_where(exam => exam.puzzle.title == title) {
    some(index) => :set(index + 1)
    none => :dream(try dreams.number_of(title))
  }

  if progress.saved_paper(exam_for(choice)).is_in_progress() { choice } else { none }
}

fn first_unpassed() -> Choice {
  if progress.first_unpassed is some(number) { :set(number) } else { :dream(progress.next_dream) }
}

fn asked_for() -> Choice? {
  if number_in_address("exam", syllabus.exams.size) is some(number) { return :set(number) }
  :dream(try number_in_address("dream", dreams.last))
}

fn number_in_address(name: Str, highest: Int) -> Int? {
  number = try (try router.query(name)).to_int()
  if 1 <= number <= highest { number } else { none }
}

pub fn open(choice: Choice) {
  match choice {
    :set(number) => router.push("?exam={number}")
    :dream(number) => router.push("?dream={number}")
  }
}
