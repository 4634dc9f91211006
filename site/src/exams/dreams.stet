// Recurring dreams: the trails of a set exam come back, with new questions and new ants. A dream's
// number settles everything about it.
import random { Rng }
import ../rules/colony { Colony, Move }
import ../rules/draft { Draft, Start }
import ../rules/exam { Exam, Puzzle }
import ../rules/outlook
import ../rules/search
import ../rules/trail { Heading, Trail }
import ./first_term
import ./second_term

pub const last = 999_999

const most_tries = 1000
const longest_key = 36
const longest_deadline = 48
const spare_letters = "AEIOLNRST"

const question_file: Str = embed "questions.txt"

// Each is an answer and its question.
const questions: List<(Text, Text)> = question_file.lines().map(line => {
  (answer, question) = line.cut(' ')
  (Text(answer), Text(question else panic("{answer} has no question")))
})

// One line is too little to dream about, and random sugar seldom fills the most crowded pages.
const patterns = (first_term.drafts + second_term.drafts).filter(draft => {
  draft.lines.size > 1 and draft.ants.size <= 10
})

pub fn title(number: Int) -> Text { "Dream {number}" }

// Returns none if it isn't a dream's title.
pub fn number_of(name: Str) -> Int? {
  number = try (try name.strip_prefix("Dream ")).to_int()
  if 1 <= number <= last and title(number) == name { number } else { none }
}

// Most ways to letter the ants have no solution, so this works backward. It pins unlettered ants at
// random until the boxes are full, and then gives each the letter of the box that it ended up in.
pub fn dream(number: Int, tries: Int = most_tries) -> Exam {
  var rng = random.new(number)
  var pattern = Draft {
    ..patterns[rng.below(patterns.size)],
    title: title(number),
    advice: "You have been in this room before, but the questions have changed.",
  }

  lines = new_lines(pattern, edit rng)
  for _ in 0..tries {
    ants = scattered(pattern, edit rng) else continue
    if try_lettering(Draft { ..pattern, lines, ants }, edit rng) is some(exam) { return exam }
  }

  // Failing that, the set exam itself recurs.
  pattern.advice = "You have been in this room before, and nothing has changed."
  pattern.exam() else panic("a set exam has no solution")
}

// Each trail gets as many ants as it has in the set exam, on squares outside the boxes.
fn scattered(pattern: Draft, edit rng: Rng) -> List<Start>? {
  lines = (try pattern.puzzle()).lines
  var ants = List<Start>()
  for (_, trail, _, _) in rng.sample(pattern.ants, pattern.ants.size) {
    squares = (try Trail.through(pattern.trails[trail])).squares
    open = squares
      .filter(square => lines.all(line => line.index_of(square) is none))
      .map(square => (square.column, square.row))
      .filter(at => ants.all(ant => ant.2 != at))
    letter = try rng.choice(spare_letters.bytes)
    ants.push((letter, trail, try rng.choice(open), try rng.choice(Heading.all)))
  }

  ants
}

fn try_lettering(take draft: Draft, edit rng: Rng) -> Exam? {
  unlettered = try draft.puzzle()
  (moves, end) = try fill_at_random(unlettered, edit rng)
  for index, ant in end.ants {
    for line in unlettered.lines {
      if line.index_of(ant.square()) is some(box) { draft.ants[index].0 = line.answer[box] }
    }
  }

  // The random moves dawdle, so a quicker way makes a better key.
  puzzle = try draft.puzzle()
  answers = puzzle.lines.map(line => List<Text>.filled(1, line.answer))
  key = search.finish(puzzle, puzzle.start, moves.size, answers) else moves
  draft.deadline = min(2 * key.size + 4, longest_deadline)
  Exam.of(try draft.puzzle(), key)
}

// Returns the moves, and how they leave the ants.
fn fill_at_random(puzzle: Puzzle, edit rng: Rng) -> (List<Move>, Colony)? {
  var colony = puzzle.start, moves = List<Move>()
  var empty_boxes = puzzle.lines.sum(line => line.size())
  while empty_boxes > 0 {
    if moves.size == longest_key { return none }
    move: Move = match rng.choice(puzzle.free_in_boxes(colony)) {
      some(ant) if rng.chance(0.6) and can_be_filled(puzzle, colony.after(:sugar(ant))) =>
        :sugar(ant)
      else => :wait
    }

    if move != :wait { empty_boxes -= 1 }
    colony = colony.after(move)
    moves.push(move)
  }

  (moves, colony)
}

// Whether every box is filled already, or within some free ant's reach.
fn can_be_filled(puzzle: Puzzle, colony: Colony) -> Bool {
  covered = colony.ants.flat_map(ant => if ant.is_pinned {
    [ant.square()]
  } else {
    outlook.reach(ant, colony)
  })

  puzzle.lines.all(line => every box in 0..line.size() { covered.has(line.box(box)) })
}

fn new_lines(pattern: Draft, edit rng: Rng) -> List<((Int, Int), Text, Text)> {
  var unasked = copy questions
  rng.shuffle(edit unasked)
  pattern.lines.map(((at, old_answer, _)) => {
    index = unasked.find_where(it => it.0.size == old_answer.size) else panic("too few questions")
    (answer, question) = unasked.remove(index)
    (at, answer, question)
  })
}
