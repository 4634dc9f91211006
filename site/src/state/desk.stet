// The papers that are on the desk, and how they're kept saved. Views read the desk, and change it
// by way of controls.stet.
import browser
import storage
import ../rules/colony { Move }
import ../rules/papers { Papers }
import ../rules/sitting { Sitting }
import ./progress
import ./timetable

pub var papers = Papers(progress.saved_paper(timetable.exam))

pub live sitting = @papers.on_desk
pub live puzzle = @sitting.exam.puzzle
pub live colony = @sitting.colony()
pub live outcome = @sitting.outcome()
pub live is_writing = @outcome == :writing
pub live earned = @sitting.earned()
pub live warns_of_no_grade = @sitting.has_key_sugar() and @outcome != :passed

live watcher = storage.watch(progress.key_prefix, on.outside_change: look_at_saved())

// A hidden tab may be frozen, and hear nothing of the others.
task wake_up { document.on_visibilitychange(_ => look_at_saved()) }

// Reads the saved paper, and notes it if it's another tab's. Each change that may be saved begins
// with this, so that no save depends on what's been heard.
fn look_at_saved() -> ignorable Sitting {
  saved = progress.saved_paper(@papers.on_desk.exam)
  @papers.compare_with(saved)
  saved
}

// Each such change ends with this. Another tab's paper stands until a move here replaces it.
fn save_if_changed(saved: Sitting) {
  if @papers.saved_elsewhere is none and @papers.mine() != saved { progress.keep_paper(@papers) }
}

// Whether the saved paper has been read, and the one that's to be kept has all of its moves.
pub spec fn loses_no_saved_move(kept: Papers) -> Bool {
  last progress.saved_paper(_) returned saved and kept.has_moves_of(saved)
}

// Puts the player's paper for the chosen exam on the desk, as it was saved.
pub fn open_saved_paper() {
  @papers = Papers(progress.saved_paper(timetable.exam))
  progress.record_if_missed(@sitting)
}

// Returns false if the move is refused.
pub fn play(move: Move) -> Bool {
  saved = look_at_saved()
  @papers = progress.play_and_record(@papers, move) else return false
  save_if_changed(saved)
  true
}

// Returns false if the ant's lump can't be taken back.
pub fn take_back(ant: Int) -> Bool {
  saved = look_at_saved()
  @papers = progress.take_back_and_record(@papers, ant) else return false
  save_if_changed(saved)
  true
}

// Returns none if the exam is over.
pub fn replay() -> Move? {
  saved = look_at_saved()
  move = @papers.replay()
  save_if_changed(saved)
  move
}

pub fn go_to(tick: Int) {
  saved = look_at_saved()
  @papers.go_to(tick)
  save_if_changed(saved)
}

pub fn start_over() {
  saved = look_at_saved()
  @papers.start_over()
  save_if_changed(saved)
}

// This saves even if the desk was empty already, since another tab may have written on the paper.
pub fn clean_sheet() {
  @papers = Papers(Sitting(@sitting.exam))
  progress.keep_paper(@papers)
}

// These leave the player's paper as it is, so they have nothing to save.
pub fn watch_key() { @papers.watch_key() }
pub fn watch_best(take best: Sitting) { @papers.watch_best(best) }
pub fn back_to_mine() { @papers.back_to_mine() }
