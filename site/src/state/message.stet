// What the message line says. A remark, a hint and a note on what's being watched all share it.
import ../rules/colony { Move }
import ../rules/hint as hints { Hint }
import ./desk
import ./progress
import ./wording

// What came of the last thing that the player tried, if that needs saying.
var remark = ""

// The pinned ant that the remark is about, while it offers to take that lump back.
pub var offered: Int? = none

// A hint follows the clock, and stays up until the player next drops sugar or takes it back. Its
// plan outlasts it, so that the next hint can carry on the same way.
var plan = List<Move>()
var is_hint_up = false

// Whether the player has asked for something that's answered in words, and hasn't been shown them.
pub var has_answer_to_show = false

pub live hint: Hint? = if @is_hint_up and desk.outcome != :passed {
  hints.next_step(desk.sitting, @plan)
} else {
  none
}

// While the player's paper is set aside, the desk has either the key or a pass of their own.
live is_on_own_pass = desk.papers.set_aside is not none and not desk.sitting.is_copied

// That pass is their best if it takes the ticks on the report card. It may be slower, if it's what
// was left when the key's sugar was taken back, or if another tab has beaten it since.
live is_on_best =
  @is_on_own_pass and progress.best_ticks(desk.puzzle.title) == desk.sitting.moves.size

// The first of these that applies has the line.
pub live text: Text = match @hint {
  _ if not @remark.is_empty() => @remark
  some(given) => wording.whisper(given, desk.puzzle)
  none if desk.sitting.is_copied and not desk.warns_of_no_grade =>
    wording.about_the_key(desk.sitting)
  none if @is_on_best => "This is your best pass. You can rewind, and carry on differently."
  none => ""
}

pub fn say(words: Str) { @remark = words }

// The page scrolls to an answer, since nothing else on it may show what happened.
pub fn answer(words: Str) {
  say(words)
  @has_answer_to_show = true
}

pub fn note_answer_shown() { @has_answer_to_show = false }

pub fn offer_to_take_back(ant: Int) {
  answer("{wording.name(ant, desk.puzzle)} has its sugar already.")
  @offered = ant
}

// A hint that was behind the remark has the line again.
pub fn clear_remark() {
  @remark = ""
  @offered = none
  @has_answer_to_show = false
}

pub fn give_hint() {
  @plan = hints.plan(desk.sitting, @plan)
  @is_hint_up = true
  @has_answer_to_show = true
}

pub fn hide_hint() { @is_hint_up = false }

pub fn forget_hint() {
  hide_hint()
  @plan = []
}
