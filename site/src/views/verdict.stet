// What the teacher has to say once the exam is over.
import ../rules/grade { Grade }
import ../state/controls
import ../state/desk
import ../state/progress
import ../state/timetable

table remark(earned: Grade) -> Str {
  :top => "Flawless. I shall be checking your sleeves."
  :a   => "Very good, if a little sticky."
  :b   => "Adequate. The ants did most of the work."
  :c   => "A pass, by the width of a feeler."
}

pub view Verdict() {
  live has_graduated = timetable.chosen is :set(_) and progress.first_unpassed is none

  <section class="verdict light" class.passed={desk.outcome == :passed} role="alert">
    if desk.earned is some(earned) {
      <h3>"{earned.letter}. {remark(earned)}"</h3>
      <p>
        "You passed in {desk.sitting.tick} ticks, and the answer key takes {desk.sitting.exam.key.size}."
      </p>
      if @has_graduated {
        <p><b>"The alarm rings. You have passed them all, and it's Saturday."</b></p>
      }
      <div class="row">
        <button class="primary" autofocus on.click={timetable.open(timetable.next)}>
          if timetable.next is :dream(_) { "Dream on" } else { "Next exam" }
        </button>
        <button on.click={controls.start_over()}>"Sit it again"</button>
      </div>
    } else if desk.outcome == :passed {
      <h3>
        if desk.sitting.follows_key() {
          "That is my own answer key."
        } else {
          "That was partly copied."
        }
      </h3>
      <p>"There's no grade for copying, but now you know that it can be done."</p>
      <button class="primary" on.click={controls.start_over()}>"Sit it yourself"</button>
    } else {
      <h3>"Pencils down. Hand it over."</h3>
      <p>"Luckily this is a dream, and you can rewind as far as you like."</p>
      <div class="row">
        <button class="primary" on.click={controls.start_over()}>"Sit it again"</button>
        <button on.click={controls.ask_for_hint()}>"Hint"</button>
      </div>
    }
  </section>
}
