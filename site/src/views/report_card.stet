// The list of exams, with the best grade for each.
import icons { Icon }
import page
import storage
import ../exams/dreams
import ../exams/syllabus
import ../state/controls
import ../state/diary
import ../state/opening
import ../state/progress { Standing }
import ../state/timetable { Choice }
import ./handout { Handout }

pub view ReportCard(on.close) {
  var standings = syllabus.exams.map(exam => progress.standing(exam))
  var entries = diary.entries()
  live listed = @entries.filter(entry => entry.is_listed())
  live watcher = storage.watch(progress.key_prefix, on.outside_change: read_again())

  fn read_again() {
    @standings = syllabus.exams.map(exam => progress.standing(exam))
    @entries = diary.entries()
  }

  // One at a time, so that the card can be read and used meanwhile.
  task judge_dreams {
    loop {
      await until @entries.any(entry => not entry.is_judged)
      at = @entries.find_where(entry => not entry.is_judged) else continue
      @entries[at] = diary.judge(@entries[at].number)
      await sleep(1ms)
    }
  }

  fn choose(choice: Choice) {
    timetable.open(choice)
    on.close()
  }

  <Handout title="Report card" on.close={on.close()}>
    <p class="tally">
      "{progress.passed_count} of {syllabus.exams.size} passed. Sit them in any order."
    </p>
    <ol class="subjects">
      for i, exam in syllabus.exams key i {
        <Subject
          choice={:set(i + 1)}
          name="{i + 1}. {exam.puzzle.title}"
          until_passed="{exam.puzzle.start.ants.size} ants"
          standing={@standings[i]}
          on.close={on.close()}
        />
      }
    </ol>
    <button class="plain recurring" on.click={choose(:dream(progress.next_dream))}>
      <span>
        <b>"Dream {progress.next_dream}"</b>
        <small>"The dream recurs, with new questions and new ants each time."</small>
      </span>
    </button>
    if not @listed.is_empty() {
      <ol class="dreams" aria-label="Your dreams">
        for entry in @listed {
          <Subject
            choice={:dream(entry.number)}
            name={dreams.title(entry.number)}
            standing={entry.standing}
            on.close={on.close()}
          />
        }
      </ol>
    }
  </Handout>
}

view Subject(choice: Choice, name: Str, standing: Standing, until_passed: Str = "", on.close) {
  var id = page.uuid()

  <li>
    <button
      class="plain"
      aria-current={timetable.chosen == choice}
      on.click={
        timetable.open(choice)
        on.close()
      }
    >
      <span>
        <b id="subject-{@id}">{name}</b>
        <small>
          if standing.ticks is some(ticks) { "Passed in {ticks} ticks" } else { {until_passed} }
        </small>
        if standing.is_in_progress { <small class="in-progress">"In progress"</small> }
      </span>
      if standing.grade is some(best) { <span class="grade">{best.letter}</span> }
    </button>
    if standing.has_best {
      <button
        class="plain watch"
        aria-describedby="subject-{@id}"
        on.click={
          opening.open_now(choice)
          controls.watch_best()
          on.close()
        }
      >
        <Icon name={icons.play}/>"Watch my best"
      </button>
    }
  </li>
}
