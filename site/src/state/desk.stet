// The exam that's on the desk, and what the player does to it.
import browser
import storage
import ../rules/colony { Move }
import ../rules/papers { Papers }
import ../rules/sitting { Sitting }
import ./message
import ./progress
import ./sound { Cue }
import ./timetable { Choice }
import ./wording

const running_tick = 600ms

pub var papers = Papers(progress.saved_paper(timetable.exam))
var handed_out: Choice? = none
pub var is_running = false
var pointed_at: Int? = none

pub live sitting = @papers.on_desk
pub live puzzle = @sitting.exam.puzzle
pub live colony = @sitting.colony()
pub live outcome = @sitting.outcome()
pub live is_writing = @outcome == :writing
pub live earned = @sitting.earned()
pub live warns_of_no_grade = @sitting.has_key_sugar() and @outcome != :passed

// The ant whose way ahead is shown.
pub live studied: Int? = match @pointed_at {
  some(ant) if @is_writing and @colony.allows(:sugar(ant)) => ant
  else => none
}

task hand_out {
  restart on timetable.chosen

  follow_address()
}

fn follow_address() {
  if @handed_out != timetable.chosen { open_paper() }
}

// Coming back from another site, the browser may show the page just as it was, without loading it.
task welcome_back {
  window.on_pageshow(event => if event.persisted { open_paper() })
}

fn open_paper() {
  clear_desk()
  @handed_out = timetable.chosen
  @papers = Papers(progress.saved_paper(timetable.exam))
  progress.record_if_missed(@sitting)
}

live watcher = storage.watch(progress.key_prefix, on.outside_change: look_at_saved())

// A hidden tab may be frozen, and hear nothing of the others.
task wake_up { document.on_visibilitychange(_ => look_at_saved()) }

// Reads the saved paper, and notes it if it's another tab's. Each change that may be saved begins
// with this, so that no save depends on what's been heard.
fn look_at_saved() -> ignorable Sitting {
  saved = progress.saved_paper(@papers.on_desk.exam)
  @papers.compare_with(saved)
  saved
}

// And it ends with this. Another tab's paper stands until a move here replaces it.
fn save_if_changed(saved: Sitting) {
  if @papers.saved_elsewhere is none and @papers.mine() != saved { progress.keep_paper(@papers) }
}

// Whether the saved paper has been read, and the one that's to be kept has all of its moves.
spec fn loses_no_saved_move(kept: Papers) -> Bool {
  last progress.saved_paper(_) returned saved and kept.has_moves_of(saved)
}

// Nothing carries over from one page to the next.
fn clear_desk() {
  interrupt()
  @pointed_at = none
  message.forget_hint()
}

pub fn point_at(ant: Int?) { @pointed_at = ant }

// Whatever the player does stops the clock, and makes the last remark stale.
fn interrupt() {
  @is_running = false
  message.clear_remark()
}

// Returns false if the move is refused.
fn make(move: Move) -> ignorable Bool {
  saved = look_at_saved()
  @papers = progress.play_and_record(@papers, move) else return false
  save_if_changed(saved)
  sound.play(cue_for(move))
  true
}

fn cue_for(move: Move) -> Cue {
  match @outcome {
    :passed => :passed
    :collected => :collected
    :writing if move != :wait => :sugar
    :writing => if @sitting.tick % 2 == 1 { :tick } else { :tock }
  }
}

pub fn wait() {
  interrupt()
  make(:wait)
}

pub fn go_to(tick: Int) {
  claim before progress.keep_paper(kept) { loses_no_saved_move(kept) }

  interrupt()
  saved = look_at_saved()
  @papers.go_to(tick)
  save_if_changed(saved)
}

pub fn rewind() { go_to(@sitting.tick - 1) }

pub fn start_over() {
  claim before progress.keep_paper(kept) { loses_no_saved_move(kept) }

  if @sitting.is_copied { clear_desk() } else { interrupt() }
  saved = look_at_saved()
  @papers.start_over()
  save_if_changed(saved)
}

pub fn back_to_my_paper() {
  clear_desk()
  @papers.back_to_mine()
}

// This saves even if the desk was empty already, since another tab may have written on the paper.
pub fn clean_sheet() {
  clear_desk()
  @papers = Papers(Sitting(@sitting.exam))
  progress.keep_paper(@papers)
}

pub fn stop() { @is_running = false }

pub fn run_or_stop() {
  was_running = @is_running
  interrupt()
  @is_running = @is_writing and not was_running
}

task run_clock {
  run while @is_running

  // Only a move of the player's can take a lump off the timeline, or change whose sitting it is.
  claim never uses Sitting.play
  claim never uses Sitting.take_back

  while run_a_tick() and @is_writing {
    await sleep(running_tick)

    // A hidden tab gets no frames, so the teacher doesn't come while the player is away.
    _ = await Window.next_frame()
  }

  @is_running = false
}

// The clock replays whatever was rewound, and then waits. A pass of the player's that it comes to
// was recorded when they played it.
fn run_a_tick() -> Bool {
  claim before progress.keep_paper(kept) { loses_no_saved_move(kept) }

  saved = look_at_saved()
  replayed = @papers.replay()
  save_if_changed(saved)
  move = replayed else return false
  sound.play(cue_for(move))
  true
}

// Drops sugar on the ant, or else offers to take back the sugar that it has.
pub fn choose_ant(ant: Int) {
  interrupt()
  if make(:sugar(ant)) {
    message.hide_hint()
    message.say("{wording.describe(@colony.ants[ant], @puzzle.lines)}.")
  } else if @sitting.can_take_back(ant) {
    message.offer_to_take_back(ant)
  } else {
    message.answer("Pencils are down. Rewind to change anything.")
  }
}

pub fn take_back() {
  ant = message.offered else return
  interrupt()
  before = copy @sitting
  saved = look_at_saved()
  @papers = progress.take_back_and_record(@papers, ant) else return
  save_if_changed(saved)
  message.answer(wording.about_taking_back(ant, before, @sitting))
  if @outcome == :passed { sound.play(:passed) }
  message.hide_hint()
}

// Typing a letter pins only an ant that's in a box, so that a stray key does no harm.
pub fn write_letter(letter: u8) {
  interrupt()
  if not @is_writing { return }
  match @puzzle.free_in_boxes(@colony).filter(ant => @colony.ants[ant].letter == letter) {
    [ant] => choose_ant(ant)
    [] => message.answer("No free {Char(letter)} is standing in a box.")
    else => message.answer("More than one {Char(letter)} is in a box. Click the one that you mean.")
  }
}

pub fn ask_for_hint() {
  interrupt()
  message.give_hint()
}

pub fn play_answer_key() {
  clear_desk()
  @papers.watch_key()
  @is_running = true
}

pub fn play_best(choice: Choice) {
  timetable.open(choice)
  follow_address()
  best = progress.best_pass(@sitting.exam) else return
  clear_desk()
  @papers.watch_best(best)
  @is_running = true
}
