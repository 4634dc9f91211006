// The player's papers, best passes and report card, which are kept in the browser.
import json { Json }
import storage
import ../exams/dreams
import ../exams/syllabus
import ../rules/colony { Move }
import ../rules/exam { Exam }
import ../rules/grade { Grade, grade }
import ../rules/papers { Papers }
import ../rules/report { Report }
import ../rules/sitting { Sitting }
import ../rules/transcript
import ./locker

// To hear of another tab's saves, watch the keys that begin with this.
pub const key_prefix = "crawling-exam-"

const last_changed_key = key_prefix + "last-changed"

// An exam's title follows each of these.
const paper_key = key_prefix + "paper/"
const best_key = key_prefix + "best/"

// A slot's key has to be written out in full, so that Stet can check that its data still opens.
live saved = storage.slot("crawling-exam-report", Report(), shows_notice: false)
pub live has_failed = @saved.has_failed

pub live passed_count = syllabus.exams.count(exam => best_ticks(exam.puzzle.title) is not none)

// The number of the first set exam that's still to be passed.
pub live first_unpassed: Int? =
  syllabus.exams.find_where(exam => best_ticks(exam.puzzle.title) is none).map(index => index + 1)

pub live next_dream = first_unpassed_dream()

fn first_unpassed_dream() -> Int {
  var number = 1
  while @saved.value.best.has(dreams.title(number)) { number += 1 }
  number
}

pub fn best_ticks(title: Str) -> Int? { Int(try @saved.value.best.get(title)) }

// What the report card says about an exam.
pub data Standing { ticks: Int?, grade: Grade?, has_best: Bool, is_in_progress: Bool }
pub Standing is Json

pub fn standing(exam: Exam) -> Standing {
  ticks = best_ticks(exam.puzzle.title)
  Standing {
    ticks,
    grade: ticks.map(it => grade(exam, it)),
    has_best: best_pass(exam) is not none,
    is_in_progress: saved_paper(exam).is_in_progress(),
  }
}

// The exams that have a grade or a saved paper.
pub fn titles_on_file() -> Set<Text> {
  Set.of(
    @saved.value.best.keys()
      + locker.keys().filter_map(key => Text(try key.strip_prefix(paper_key)))
  )
}

// All that an exam's standing is worked out from, apart from the exam itself.
pub fn on_file(title: Str) -> Text {
  json.encode((best_ticks(title), locker.get(paper_key + title), locker.get(best_key + title)))
}

fn restore(key: Str, exam: Exam) -> Sitting? {
  transcript.restore(exam, try locker.get(key + exam.puzzle.title))
}

// The paper as it was left, or else a fresh one.
pub fn saved_paper(exam: Exam) -> Sitting {
  claim result.exam == exam and not result.is_copied

  restore(paper_key, exam) else Sitting(exam)
}

// The moves that earned the exam's grade, if they're kept.
pub fn best_pass(exam: Exam) -> Sitting? {
  claim if result is some(best) { best.exam == exam and @saved.value.is_best(best) }

  best = try restore(best_key, exam)
  if @saved.value.is_best(best) { best } else { none }
}

pub fn keep_paper(papers: Papers) {
  paper = papers.mine()
  locker.set(paper_key + paper.exam.puzzle.title, transcript.write(paper))
  locker.set(last_changed_key, paper.exam.puzzle.title)
}

pub fn last_changed_title() -> Text? { locker.get(last_changed_key) }

// A pass may have been saved when its grade wasn't.
pub fn record_if_missed(paper: Sitting) {
  for sitting in [restore(best_key, paper.exam) else paper, paper] {
    if @saved.value.has_missed(sitting) { record(sitting.at_end()) }
  }
}

fn record(sitting: Sitting) {
  claim Report.record(_, sitting) called

  @saved.change(it => it.record(sitting))
  if @saved.value.takes_moves(sitting, restore(best_key, sitting.exam)) {
    locker.set(best_key + sitting.exam.puzzle.title, transcript.write(sitting))
  }
}

// Makes the player's own move, and saves the pass if that earns one. Returns none if it's refused.
pub fn play_and_record(take papers: Papers, move: Move) -> Papers? {
  // It makes just the move that it's given, whenever the rules allow that.
  spec before = (old papers).on_desk
  claim (result is not none) == (before.outcome() == :writing and before.colony().allows(move))
  claim if result?.on_desk is some(played) {
    played.exam == before.exam
      and played.moves[..played.tick] == before.moves[..before.tick] + [move]
      and played.has_key_sugar() == before.has_key_sugar()
  }

  // This can't say that it's the saved report, which is left to the tests.
  claim if result?.on_desk is some(played) and played.earned() is not none {
    Report.record(_, played) called
  }

  if not papers.play(move) { return none }
  if papers.on_desk.earned() is not none { record(papers.on_desk) }
  papers
}

// Takes an ant's lump back, and saves the pass if the timeline then ends in one. That may be still
// rewound, and replaying it would save nothing. Returns none if it's refused.
pub fn take_back_and_record(take papers: Papers, ant: Int) -> Papers? {
  claim (result is not none) == (old papers).on_desk.can_take_back(ant)
  claim if result?.on_desk is some(left) and left.at_end().earned() is not none {
    Report.record(_, left.at_end()) called
  }

  if not papers.take_back(ant) { return none }
  finished = papers.on_desk.at_end()
  if finished.earned() is not none { record(finished) }
  papers
}
