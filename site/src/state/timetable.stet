// Which exam is being sat. That's kept in the address, so that it can be reloaded or shared.
import router
import ../exams/syllabus
import ../rules/exam { Exam }
import ./progress

// The set exams are numbered from 1.
pub type Choice = set(number: Int)

// This is settled when the page loads, so that passing an exam doesn't whisk it away.
var resumed = Choice.set(progress.first_unpassed else 1)

pub live chosen: Choice = asked_for() else @resumed

fn asked_for() -> Choice? {
  number = try (try router.query("exam")).to_int()
  if 1 <= number <= syllabus.exams.size { :set(number) } else { none }
}

pub fn Choice.exam(self) -> Exam {
  match self {
    :set(number) => syllabus.exams[number - 1]
  }
}

pub fn Choice.heading(self) -> Text {
  match self {
    :set(number) => "Paper {number} of {syllabus.exams.size}"
  }
}

pub fn open(choice: Choice) {
  match choice {
    :set(number) => router.push("?exam={number}")
  }
}

// The exam after this one, or after the last, one that was skipped.
pub live next: Choice? = match @chosen {
  :set(number) if number < syllabus.exams.size => :set(number + 1)
  else => progress.first_unpassed.map(number => Choice.set(number))
}
