// Phrases that several parts of the page use.
import ../rules/ant { Ant }
import ../rules/exam { Puzzle }
import ../rules/hint { Hint }
import ../rules/landings
import ../rules/line { Line }
import ../rules/sitting { Sitting }
import ../rules/trail { Square }

pub const at_stake = "A move here will replace your paper, which is in progress."

pub fn whereabouts(square: Square, lines: [Line]) -> Text {
  for number, line in lines {
    if line.index_of(square) is some(box) { return "in box {box + 1} of line {number + 1}" }
  }

  "outside the boxes"
}

pub fn describe(ant: Ant, lines: [Line]) -> Text {
  "{Char(ant.letter)} is {if ant.is_pinned { "pinned" } else { "marching" }} {whereabouts(ant.square(), lines)}"
}

pub fn whisper(given: Hint, puzzle: Puzzle) -> Text {
  advice = match given {
    :rewind(ticks) => "I'd rewind {ticks.with_noun("tick", "ticks")}"
    :sugar(ant, in_ticks, square) => {
      target =
        "{Char(puzzle.start.ants[ant].letter)} (ant {ant + 1}) {whereabouts(square, puzzle.lines)}"
      if in_ticks == 0 {
        "Now! Pin {target}"
      } else {
        "Wait {in_ticks.with_noun("tick", "ticks")}, then pin {target}"
      }
    }
  }

  "Your neighbor whispers: “{advice}.”"
}

pub fn about_taking_back(freed: Int, before: Sitting, after: Sitting) -> Text {
  puzzle = after.exam.puzzle
  var sentences: List<Text> = ["{name(freed, puzzle)} is free again."]
  sentences.push(match landings.moved(before, after) {
    [] => "No other lump has moved."
    [ant] => "The lump of {name(ant, puzzle)} now lands elsewhere."
    ants => "The lumps of {names(ants, puzzle)} now land elsewhere."
  })

  if after.at_end().outcome() == :passed {
    sentences.push("The page passes at tick {after.moves.size}.")
  }

  match landings.gone(before, after).filter(ant => ant != freed) {
    [] => {}
    [ant] => sentences.push("The lump of {name(ant, puzzle)} has left the timeline.")
    ants => sentences.push("The lumps of {names(ants, puzzle)} have left the timeline.")
  }

  sentences.join(" ")
}

// An ant goes by its letter, and by its number too if another has the same letter.
pub fn name(ant: Int, puzzle: Puzzle) -> Text {
  letter = puzzle.start.ants[ant].letter
  is_shared = puzzle.letters().count(other => other == letter) > 1
  if is_shared { "{Char(letter)} (ant {ant + 1})" } else { "{Char(letter)}" }
}

fn names(ants: [Int], puzzle: Puzzle) -> Text {
  require ants.size >= 2

  all = ants.map(ant => name(ant, puzzle))
  "{all[..all.size - 1].join(", ")} and {all[all.size - 1]}"
}

pub fn about_the_key(sitting: Sitting) -> Text {
  if not sitting.has_key_sugar() {
    // Only taking a lump back leaves the key's path with none of its sugar on the page.
    if not sitting.follows_key() {
      return "None of the key's sugar is on this page. Make a move to begin your own sitting."
    }

    return "This is the answer key. Wait a tick or drop sugar to begin your own sitting."
  }

  source = if sitting.follows_key() {
    "This is the answer key"
  } else {
    "This page has sugar from the answer key"
  }

  cost = if sitting.outcome() == :passed { "" } else { ", so it will earn no grade" }
  "{source}{cost}. Go back to the start to sit the exam yourself."
}
