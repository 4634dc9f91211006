// What each of the player's controls does to the desk, the clock and the message line.
import ../rules/colony { Move }
import ./clock
import ./desk
import ./message
import ./progress
import ./sound
import ./wording

var pointed_at: Int? = none

// The ant whose way ahead is shown.
pub live studied: Int? = match @pointed_at {
  some(ant) if desk.is_writing and desk.colony.allows(:sugar(ant)) => ant
  else => none
}

pub fn point_at(ant: Int?) { @pointed_at = ant }

// Whatever the player does stops the clock, and makes the last remark stale.
fn interrupt() {
  clock.stop()
  message.clear_remark()
}

// Nothing carries over from one page to the next.
pub fn leave_page() {
  interrupt()
  point_at(none)
  message.forget_hint()
}

// Returns false if the move is refused.
fn make(move: Move) -> ignorable Bool {
  if not desk.play(move) { return false }
  sound.play(clock.cue_for(move))
  true
}

pub fn wait() {
  interrupt()
  make(:wait)
}

// Drops sugar on the ant, or else offers to take back the sugar that it has.
pub fn choose_ant(ant: Int) {
  interrupt()
  if make(:sugar(ant)) {
    message.hide_hint()
    message.say("{wording.describe(desk.colony.ants[ant], desk.puzzle.lines)}.")
  } else if desk.sitting.can_take_back(ant) {
    message.offer_to_take_back(ant)
  } else {
    message.answer("Pencils are down. Rewind to change anything.")
  }
}

// Typing a letter pins only an ant that's in a box, so that a stray key does no harm.
pub fn write_letter(letter: u8) {
  interrupt()
  if not desk.is_writing { return }
  in_boxes = desk.puzzle.free_in_boxes(desk.colony)
  match in_boxes.filter(ant => desk.colony.ants[ant].letter == letter) {
    [ant] => choose_ant(ant)
    [] => message.answer("No free {Char(letter)} is standing in a box.")
    else => message.answer("More than one {Char(letter)} is in a box. Click the one that you mean.")
  }
}

pub fn take_back() {
  ant = message.offered else return
  interrupt()
  before = copy desk.sitting
  if not desk.take_back(ant) { return }
  message.hide_hint()
  message.answer(wording.about_taking_back(ant, before, desk.sitting))
  if desk.outcome == :passed { sound.play(:passed) }
}

pub fn go_to(tick: Int) {
  claim before progress.keep_paper(kept) { desk.loses_no_saved_move(kept) }

  interrupt()
  desk.go_to(tick)
}

pub fn rewind() { go_to(desk.sitting.tick - 1) }

pub fn start_over() {
  claim before progress.keep_paper(kept) { desk.loses_no_saved_move(kept) }

  if desk.sitting.is_copied { leave_page() } else { interrupt() }
  desk.start_over()
}

pub fn run_or_stop() {
  was_running = clock.is_running
  interrupt()
  if desk.is_writing and not was_running { clock.start() }
}

pub fn ask_for_hint() {
  interrupt()
  message.give_hint()
}

pub fn watch_key() {
  leave_page()
  desk.watch_key()
  clock.start()
}

pub fn watch_best() {
  best = progress.best_pass(desk.sitting.exam) else return
  leave_page()
  desk.watch_best(best)
  clock.start()
}

pub fn back_to_my_paper() {
  leave_page()
  desk.back_to_mine()
}

pub fn clean_sheet() {
  leave_page()
  desk.clean_sheet()
}
