// An exam, which can't exist without a recorded solution that passes it.
import ./colony { Colony, Move }
import ./line { Line, all_hold_words }
import ./trail { Square }

// The report card saves a pass's ticks as a u16.
const latest_deadline = 65_535

// What's printed, before anyone has written on it. The teacher collects the page once `deadline`
// ticks have gone by.
pub type Puzzle {
  pub readonly title: Text,
  pub readonly advice: Text,
  pub readonly lines: List<Line>,
  pub readonly start: Colony,
  pub readonly deadline: Int,
}
  claim 0 <= @deadline <= latest_deadline
  // There's something to answer, and none of it has been done already.
  claim @lines.size > 0 and every line in @lines { line.size() > 0 }
  claim every ant in @start.ants { not ant.is_pinned }
  // No two lines share a box.
  claim are_apart(@lines)
  // Every ant's trail goes through an answer box.
  claim every ant in @start.ants {
    any square in ant.trail.squares {
      any line in @lines { line.index_of(square) is not none }
    }
  }

// Returns none if the puzzle would break one of those rules.
pub fn Puzzle.of(
  take title: Text,
  take advice: Text,
  take lines: List<Line>,
  take start: Colony,
  deadline: Int,
) -> Puzzle? {
  if deadline < 0 or deadline > latest_deadline { return none }
  if lines.is_empty() or lines.any(line => line.size() == 0) or not are_apart(lines) { return none }
  for ant in start.ants {
    if ant.is_pinned or not ant.trail.squares.any(square => is_box(lines, square)) { return none }
  }

  Puzzle { title, advice, lines, start, deadline }
}

fn are_apart(lines: [Line]) -> Bool {
  every later in 0..lines.size {
    every earlier in 0..later { not lines[earlier].overlaps(lines[later]) }
  }
}

fn is_box(lines: [Line], square: Square) -> Bool {
  lines.any(line => line.index_of(square) is not none)
}

// Whether every move is allowed, and they leave a word on every line in time.
pub fn Puzzle.is_solved_by(self, moves: [Move]) -> Bool {
  claim result
    == (moves.size <= @deadline
      and all_hold_words(@lines, @start.after_all(moves))
      and every at, move in moves { @accepts(@start.after_all(moves[..at]), move) })

  var colony = @start
  for done, move in moves {
    invariant colony == @start.after_all(moves[..done])
    invariant every at in 0..done { @accepts(@start.after_all(moves[..at]), moves[at]) }

    if not colony.allows(move) or all_hold_words(@lines, colony) { return false }
    colony = colony.after(move)
  }

  moves.size <= @deadline and all_hold_words(@lines, colony)
}

// A move has to be one that the ants allow, on a page that hasn't passed already.
pub spec fn Puzzle.accepts(self, colony: Colony, move: Move) -> Bool {
  colony.allows(move) and not all_hold_words(@lines, colony)
}

// Whether the moves could all be made, one after another, on a fresh page.
pub spec fn Puzzle.allows_all(self, moves: [Move]) -> Bool {
  moves.size <= @deadline
    and every at, move in moves { @accepts(@start.after_all(moves[..at]), move) }
}

pub fn Puzzle.letters(self) -> List<u8> { @start.ants.map(ant => ant.letter) }

// The ants that would fill a box if they were given sugar now.
pub fn Puzzle.free_in_boxes(self, colony: Colony) -> List<Int> {
  claim every index in result { 0 <= index < colony.ants.size }
  claim every index, ant in colony.ants {
    result.has(index)
      == (not ant.is_pinned and any line in @lines { line.index_of(ant.square()) is not none })
  }

  var found = List<Int>()
  for index, ant in colony.ants {
    if not ant.is_pinned and is_box(@lines, ant.square()) { found.push(index) }
  }

  found
}

pub type Exam { pub readonly puzzle: Puzzle, pub readonly key: List<Move> }
  claim @puzzle.is_solved_by(@key)

pub fn Exam.of(take puzzle: Puzzle, take key: List<Move>) -> Exam? {
  if puzzle.is_solved_by(key) { Exam { puzzle, key } } else { none }
}
