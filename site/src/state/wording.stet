// Phrases that several parts of the page use.
import ../rules/ant { Ant }
import ../rules/exam { Paper }
import ../rules/hint { Hint }
import ../rules/line { Line }
import ../rules/trail { Square }

pub fn whereabouts(square: Square, lines: [Line]) -> Text {
  for number, line in lines {
    if line.index_of(square) is some(box) { return "in box {box + 1} of line {number + 1}" }
  }

  "outside the boxes"
}

pub fn describe(ant: Ant, lines: [Line]) -> Text {
  "{Char(ant.letter)} is {if ant.is_pinned { "pinned" } else { "marching" }} {whereabouts(ant.square(), lines)}"
}

pub fn whisper(given: Hint, paper: Paper) -> Text {
  advice = match given {
    :rewind(ticks) => "I'd rewind {ticks.with_noun("tick", "ticks")}"
    :sugar(ant, in_ticks, square) => {
      target =
        "{Char(paper.start.ants[ant].letter)} (ant {ant + 1}) {whereabouts(square, paper.lines)}"
      if in_ticks == 0 {
        "Now! Pin {target}"
      } else {
        "Wait {in_ticks.with_noun("tick", "ticks")}, then pin {target}"
      }
    }
  }

  "Your neighbor whispers: “{advice}.”"
}
