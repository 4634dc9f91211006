// Looks for a way to finish an exam. It may miss one, since it only drops sugar in the boxes, and
// follows only so many attempts at once.
import ./colony { Colony, Move }
import ./exam { Puzzle }
import ./line { blank }
import ./outlook

const most_attempts = 250

// `hopes` has the words that each line might still come to hold.
data Attempt {
  colony: Colony,
  moves: List<Move>,
  hopes: Frozen<List<List<Text>>>,
  empty_boxes: Int,
}

// Returns moves that fill each line with one of its candidates within `ticks`.
pub fn finish(puzzle: Puzzle, colony: Colony, ticks: Int, candidates: [List<Text>]) -> List<Move>? {
  hopes = Frozen.of(try narrowed(puzzle, colony, candidates))
  empty_boxes = puzzle.lines.sum(line => line.letters(colony).count(letter => letter == blank))
  var attempts: List<Attempt> = [Attempt { colony, moves: [], hopes, empty_boxes }]
  for ticks_left in reverse 0..ticks {
    attempts = attempts.flat_map(attempt => attempt.next_steps(puzzle))
    attempts = most_promising(attempts.filter(attempt => attempt.empty_boxes <= ticks_left))
    best = try attempts.first()
    if best.empty_boxes == 0 { return best.moves }
  }

  none
}

fn Attempt.next_steps(self, puzzle: Puzzle) -> List<Attempt> {
  waited = Attempt { ..self, colony: @colony.after(:wait), moves: @moves + [:wait] }
  [waited] + puzzle.free_in_boxes(@colony).filter_map(ant => @with_sugar(puzzle, ant))
}

fn Attempt.with_sugar(self, puzzle: Puzzle, ant: Int) -> Attempt? {
  if not @is_wanted(puzzle, ant) { return none }
  colony = @colony.after(:sugar(ant))
  Attempt {
    hopes: Frozen.of(try narrowed(puzzle, colony, @hopes)),
    colony,
    moves: @moves + [:sugar(ant)],
    empty_boxes: @empty_boxes - 1,
  }
}

// This quick test spares most of the work of narrowing.
fn Attempt.is_wanted(self, puzzle: Puzzle, index: Int) -> Bool {
  ant = @colony.ants[index]
  any number, line in puzzle.lines {
    line.index_of(ant.square()) is some(box) and @hopes[number].any(word => word[box] == ant.letter)
  }
}

// Returns none if some line has no word left.
fn narrowed(puzzle: Puzzle, colony: Colony, candidates: [List<Text>]) -> List<List<Text>>? {
  var hopes = List<List<Text>>()
  for number, line in puzzle.lines {
    words = outlook.possible_words(line, colony, candidates[number])
    if words.is_empty() { return none }
    hopes.push(words)
  }

  hopes
}

// Drops the repeats, and keeps those that are furthest along.
fn most_promising(take attempts: List<Attempt>) -> List<Attempt> {
  var seen = Set<List<Int>>(), kept = List<Attempt>()
  for attempt in take attempts {
    key = attempt.colony.ants.map(
      ant => ant.place * 3 + (if ant.is_pinned { 2 } else { Int(ant.heading) })
    )
    if seen.has(key) { continue }
    seen.add(key)
    kept.push(attempt)
  }

  kept.sort_by(attempt => attempt.empty_boxes)
  kept.truncate(most_attempts)
  kept
}
