// Where the ants can still go, and which words that leaves.
import ./ant { Ant }
import ./colony { Colony, Move }
import ./exam { Puzzle }
import ./line { Line, blank }
import ./sitting { Sitting, page_follows_from_moves }
import ./trail { Heading, Square }
import ./words

part proofs/outlook

// The stretch of trail that a free ant is fenced into, from one lump of sugar to the next, with
// both. If its trail has no sugar, that's a whole lap each way.
pub fn reach(ant: Ant, colony: Colony) -> List<Square> {
  claim every square: Square {
    if can_get_to(ant, colony, square) { result.has(square) }
  }

  sugar = colony.ants.filter(other => other.is_pinned).map(other => other.square())
  (behind, ahead) = (walk(ant, :backward, sugar), walk(ant, :forward, sugar))
  proof walks_fence_in(ant, colony, sugar, behind, ahead)
  proof never_leaves(behind.reversed() + [ant.square()] + ahead, ant, colony)
  behind.reversed() + [ant.square()] + ahead
}

// Whether any moves at all would bring one of the colony's ants to a square.
spec fn can_get_to(ant: Ant, colony: Colony, square: Square) -> Bool {
  opaque

  any moves: List<Move> {
    any i, same in colony.ants {
      same == ant and colony.after_all(moves).ants[i].square() == square
    }
  }
}

fn walk(ant: Ant, heading: Heading, sugar: [Square]) -> List<Square> {
  claim is_walk(ant, heading, sugar, result)

  var squares = List<Square>(), place = ant.place
  for steps in 0..ant.trail.size() {
    invariant squares.size == steps and place == place_after(ant, heading, steps)

    place = ant.trail.next(place, heading)
    squares.push(ant.trail.squares[place])
    if sugar.has(ant.trail.squares[place]) { break }
  }

  squares
}

pub data Arrival { square: Square, in_ticks: Int }

// When an ant will first come to each square over the next few ticks, if no sugar is dropped.
pub fn forecast(colony: Colony, ant: Int, ticks: Int) -> List<Arrival> {
  var arrivals = List<Arrival>(), later = copy colony
  for in_ticks in 1..=ticks {
    later = later.after(:wait)
    square = later.ants[ant].square()
    if square != colony.ants[ant].square() and arrivals.all(seen => seen.square != square) {
      arrivals.push(Arrival { square, in_ticks })
    }
  }

  arrivals
}

// The words, out of those given, that agree with a line's pinned letters, and have a free ant
// within reach for every other box. The line can't come to hold any of the rest.
pub fn possible_words(line: Line, colony: Colony, candidates: [Text]) -> List<Text> {
  claim every word in candidates {
    if fits(word, line, colony) { result.has(word) }
  }

  written = line.letters(colony)
  free = colony.ants.filter(ant => not ant.is_pinned)
  var choices = written.map(letter => if letter == blank { List<u8>() } else { [letter] })
  for done, ant in free {
    invariant has_offers(choices, line, colony, free[..done])

    squares = reach(ant, colony)
    for passed, square in squares {
      invariant every box, found in choices {
        if written[box] == blank and squares[..passed].has(line.box(box)) { found.has(ant.letter) }
      }

      if line.index_of(square) is some(box) and written[box] == blank {
        choices[box].push(ant.letter)
      }
    }
  }

  letters = written + free.map(ant => ant.letter)
  prove every word in candidates {
    if fits(word, line, colony) { can_spell(word, choices, letters) }
  } by {
    fitting_word_can_be_spelled(word, line, colony, choices, letters)
  }

  candidates.filter(word => can_spell(word, choices, letters))
}

fn can_spell(word: [u8], choices: [List<u8>], letters: [u8]) -> Bool {
  word.size == choices.size
    and (every box, letter in word { choices[box].has(letter) })
    and words.can_make(word, letters)
}

// The words that a line has any chance of holding. They don't change during an exam.
pub fn shortlist(puzzle: Puzzle, line: Line) -> List<Text> {
  words.made_from(puzzle.letters(), line.size())
}

// Whether to warn that no word fits. A line can be lost without this being true.
pub fn is_spoiled(line: Line, colony: Colony, shortlisted: [Text]) -> Bool {
  possible_words(line, colony, shortlisted).is_empty()
}

// Once a line is called spoiled, no moves can ever put a listed word on it.
pub proof fn a_spoiled_line_is_lost(sitting: Sitting, line: Line, moves: [Move]) {
  require moves.size <= Size.max_items()  // That's true of any list that a program can hold.
  claim if is_spoiled(line, sitting.colony(), shortlist(sitting.exam.puzzle, line)) {
    line.mark(sitting.colony().after_all(moves)) != :word
  }

  colony = sitting.colony()
  later = colony.after_all(moves)
  if line.mark(later) == :word
      and words.listed.first_where(word => word.bytes == line.letters(later)) is some(word) {
    written_word_fitted(word, line, colony, moves)
    page_follows_from_moves(sitting, sitting.tick)
    written_word_was_on_the_ants(
      word,
      line,
      sitting.exam.puzzle,
      sitting.moves[..sitting.tick],
      moves,
    )
    prove shortlist(sitting.exam.puzzle, line).has(word)
  }
}
