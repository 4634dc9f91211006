// A sitting as it's saved. The ants aren't saved, since playing the moves again puts them back.
import json { Json }
import ./colony { Move }
import ./exam { Exam }
import ./sitting { Sitting, restoring_loses_nothing }

data Transcript { moves: List<Move>, tick: Int }
Transcript is Json { is_saved = true }

// Nothing that's still the key's can be written down.
pub fn write(sitting: Sitting) -> Text {
  proved require not sitting.is_copied
  claim json.spells(result, Transcript { moves: sitting.moves, tick: sitting.tick })

  json.encode(Transcript { moves: sitting.moves, tick: sitting.tick })
}

// Returns none if the text is unreadable, or the rules don't allow what it says.
pub fn restore(exam: Exam, text: Str) -> Sitting? {
  claim if result is some(sitting) { sitting.exam == exam and not sitting.is_copied }

  saved = try json.try_decode<Transcript>(text)
  Sitting.restored(exam, saved.moves, saved.tick)
}

// That's every position, direction and lump at every tick, and the tick that it was left at.
pub proof fn a_paper_comes_back_exactly(paper: Sitting) {
  require not paper.is_copied
  claim restore(paper.exam, write(paper)) == paper

  restoring_loses_nothing(paper)
}
