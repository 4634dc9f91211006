// An exam, which can't exist without a recorded solution that passes it.
import ./colony { Colony, Move }
import ./line { Line, all_hold_words }

// The teacher collects the page once `deadline` ticks have gone by.
pub data Paper { title: Text, advice: Text, lines: List<Line>, start: Colony, deadline: Int }

// Whether every move is allowed, and they leave a word on every line in time.
pub fn Paper.is_solved_by(self, moves: [Move]) -> Bool {
  var colony = @start
  for move in moves {
    if not colony.allows(move) or all_hold_words(@lines, colony) { return false }
    colony = colony.after(move)
  }

  moves.size <= @deadline and all_hold_words(@lines, colony)
}

pub fn Paper.letters(self) -> List<u8> { @start.ants.map(ant => ant.letter) }

// The ants that would fill a box if they were given sugar now.
pub fn Paper.free_in_boxes(self, colony: Colony) -> List<Int> {
  var found = List<Int>()
  for index, ant in colony.ants {
    if not ant.is_pinned and @lines.any(line => line.index_of(ant.square()) is not none) {
      found.push(index)
    }
  }

  found
}

pub type Exam { pub readonly paper: Paper, pub readonly key: List<Move> }
  claim @paper.is_solved_by(@key)

pub fn Exam.of(take paper: Paper, take key: List<Move>) -> Exam? {
  if paper.is_solved_by(key) { Exam { paper, key } } else { none }
}
