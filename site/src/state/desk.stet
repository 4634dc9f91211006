// The exam that's on the desk, and what the player does to it.
import ../exams/syllabus
import ../rules/sitting { Sitting }
import ./wording

pub var sitting = Sitting(syllabus.exams[0])

// What came of the last thing that the player tried, if that needs saying.
pub var notice = ""

pub live paper = @sitting.exam.paper
pub live colony = @sitting.colony()
pub live outcome = @sitting.outcome()
pub live is_writing = @outcome == :writing

pub fn wait() {
  @notice = ""
  @sitting.play(:wait)
}

pub fn rewind() {
  @notice = ""
  @sitting.go_to(@sitting.tick - 1)
}

pub fn drop_sugar(ant: Int) {
  @notice = if @sitting.play(:sugar(ant)) {
    "{wording.describe(@colony.ants[ant], @paper.lines)}."
  } else if @is_writing {
    "{Char(@colony.ants[ant].letter)} has its sugar already. Rewind to take it back."
  } else {
    "Pencils are down. Rewind to change anything."
  }
}
