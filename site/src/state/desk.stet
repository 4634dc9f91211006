// The exam that's on the desk, and what the player does to it.
import ../exams/syllabus
import ../rules/sitting { Sitting }

pub var sitting = Sitting(syllabus.exams[0])

pub live paper = @sitting.exam.paper
pub live is_writing = @sitting.outcome() == :writing

pub fn wait() { @sitting.play(:wait) }

pub fn rewind() { @sitting.go_to(@sitting.tick - 1) }
