// Hints. A plan is a whole solution from the first tick, and a hint is its next step.
import ./colony { Move }
import ./outlook
import ./search
import ./sitting { Sitting }
import ./trail { Square }
import ./words

// A search takes a noticeable moment, so there's a limit to how many ticks a hint searches from.
const most_searches = 3

pub type Hint = rewind(ticks: Int) | sugar(ant: Int, in_ticks: Int, square: Square)

// Finds a solution that keeps as much of the player's work as it can. `earlier` is the plan behind
// the last hint, which is kept for as long as the player follows it.
pub fn plan(sitting: Sitting, earlier: [Move]) -> List<Move> {
  claim sitting.exam.puzzle.is_solved_by(result)

  proposed = propose(sitting, earlier)
  if sitting.exam.puzzle.is_solved_by(proposed) { proposed } else { sitting.exam.key }
}

fn propose(sitting: Sitting, earlier: [Move]) -> List<Move> {
  if shared_ticks(sitting, sitting.exam.key) == sitting.tick { return sitting.exam.key }
  if shared_ticks(sitting, earlier) == sitting.tick { return earlier.list() }

  var searches = 0
  for tick in reverse 0..=sitting.tick {
    if tick < sitting.tick and sitting.moves[tick] == :wait { continue }
    if tick <= shared_ticks(sitting, sitting.exam.key) or searches == most_searches { break }
    possible = words_left(sitting, tick) else continue
    searches += 1
    if finish_from(sitting, tick, possible) is some(rest) { return sitting.moves[..tick] + rest }
  }

  sitting.exam.key
}

// The words that each line might still come to hold. Returns none if some line has none.
fn words_left(sitting: Sitting, tick: Int) -> List<List<Text>>? {
  possible = sitting.exam.puzzle.lines.map(
    line => outlook.possible_words(line, sitting.colonies[tick], words.listed)
  )

  if possible.any(on_line => on_line.is_empty()) { none } else { possible }
}

// Tries for the teacher's answer on each line where it's still possible, and then for any words.
fn finish_from(sitting: Sitting, tick: Int, possible: [List<Text>]) -> List<Move>? {
  puzzle = sitting.exam.puzzle
  (colony, ticks) = (sitting.colonies[tick], puzzle.deadline - tick)
  var preferred = possible.list()
  for number, line in puzzle.lines {
    if possible[number].has(line.answer) { preferred[number] = [line.answer] }
  }

  found = search.finish(puzzle, colony, ticks, preferred)
  if found is not none or preferred == possible { return found }
  search.finish(puzzle, colony, ticks, possible)
}

// How many of the moves that have been played are the plan's too.
fn shared_ticks(sitting: Sitting, moves: [Move]) -> Int {
  claim 0 <= result <= min(sitting.tick, moves.size) and moves[..result] == sitting.moves[..result]
  claim result == sitting.tick or moves.get(result) != sitting.moves[result]

  var tick = 0
  while tick < sitting.tick and moves.get(tick) == sitting.moves[tick] { tick += 1 }
  tick
}

// Returns none once the plan has been carried out.
pub fn next_step(sitting: Sitting, moves: [Move]) -> Hint? {
  spec is_on_plan = moves.starts_with(sitting.moves[..sitting.tick])

  // It says to rewind only if the player has left the plan, and then to just where they left it.
  claim (result is some(:rewind(_))) == not is_on_plan
  claim if result is some(:rewind(ticks)) {
    kept = sitting.tick - ticks
    0 <= kept < sitting.tick
      and moves.starts_with(sitting.moves[..kept])
      and moves.get(kept) != sitting.moves[kept]
  }

  // Otherwise it gives the plan's next lump, and where that ant will be by then.
  claim if result is some(:sugar(ant, in_ticks, square)) {
    due = sitting.tick + in_ticks
    in_ticks >= 0
      and moves.get(due) == Move.sugar(ant)
      and (every at in sitting.tick..due { moves[at] == :wait })
      and sitting.colony().after_all(moves[sitting.tick..due]).ants[ant].square() == square
  }

  claim if result is none {
    every at in sitting.tick..moves.size { moves[at] == :wait }
  }

  shared = shared_ticks(sitting, moves)
  if shared < sitting.tick { return :rewind(sitting.tick - shared) }

  var colony = copy sitting.colony()
  for in_ticks, move in moves[shared..] {
    invariant colony == sitting.colony().after_all(moves[shared..shared + in_ticks])

    if move is :sugar(ant) { return :sugar(ant, in_ticks, colony.ants[ant].square()) }
    colony = colony.after(move)
  }

  none
}
