// Phrases that several parts of the page use.
import ../rules/ant { Ant }
import ../rules/exam { Paper }
import ../rules/hint { Hint }
import ../rules/line { Line }
import ../rules/sitting { Sitting }
import ../rules/trail { Square }

pub fn whereabouts(square: Square, lines: [Line]) -> Text {
  for number, line in lines {
    if line.index_of(square) is some(box) { return "in box {box + 1} of line {number + 1}" }
  }

  "outside the boxes"
}

pub fn describe(ant: Ant, lines: [Line]) -> Text {
  "{Char(ant.letter)} is {if ant.is_pinned { "pinned" } else { "marching" }} {whereabouts(ant.square(), lines)}"
}

pub fn whisper(given: Hint, paper: Paper) -> Text {
  advice = match given {
    :rewind(ticks) => "I'd rewind {ticks.with_noun("tick", "ticks")}"
    :sugar(ant, in_ticks, square) => {
      target =
        "{Char(paper.start.ants[ant].letter)} (ant {ant + 1}) {whereabouts(square, paper.lines)}"
      if in_ticks == 0 {
        "Now! Pin {target}"
      } else {
        "Wait {in_ticks.with_noun("tick", "ticks")}, then pin {target}"
      }
    }
  }

  "Your neighbor whispers: “{advice}.”"
}

pub fn about_the_key(sitting: Sitting) -> Text {
  if not sitting.has_key_sugar() {
    return "This is the answer key. Wait a tick or drop sugar to begin your own sitting."
  }

  source = if sitting.follows_key() {
    "This is the answer key"
  } else {
    "This page has sugar from the answer key"
  }

  cost = if sitting.outcome() == :passed { "" } else { ", so it will earn no grade" }
  "{source}{cost}. Go back to the start to sit the exam yourself."
}
