// Phrases that several parts of the page use.
import ../rules/ant { Ant }
import ../rules/line { Line }
import ../rules/trail { Square }

pub fn whereabouts(square: Square, lines: [Line]) -> Text {
  for number, line in lines {
    if line.index_of(square) is some(box) { return "in box {box + 1} of line {number + 1}" }
  }

  "outside the boxes"
}

pub fn describe(ant: Ant, lines: [Line]) -> Text {
  "{Char(ant.letter)} is {if ant.is_pinned { "pinned" } else { "marching" }} {whereabouts(ant.square(), lines)}"
}
