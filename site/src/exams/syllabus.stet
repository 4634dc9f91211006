// The set exams, from easiest to hardest. The build fails if a key doesn't solve its exam.
import ../rules/exam { Exam }
import ./first_term
import ./second_term

pub const exams: List<Exam> = (first_term.drafts + second_term.drafts).map(draft => {
  draft.exam() else panic("{draft.title} breaks a rule, or its key doesn't solve it")
})
