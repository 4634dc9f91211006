// A short way to write an exam down by hand.
import ./ant { Ant }
import ./colony { Colony, Move }
import ./exam { Exam, Puzzle }
import ./line { Line }
import ./trail { Heading, Square, Trail }

// An ant's letter, the index of its trail, its square and its heading.
pub type Start = (u8, Int, (Int, Int), Heading)

pub data Draft {
  title: Text,
  advice: Text = "",
  // Each line has the column and row of its first box, its answer and its question.
  lines: List<((Int, Int), Text, Text)>,
  // Each trail is a list of its corners.
  trails: List<List<(Int, Int)>>,
  ants: List<Start>,
  // The recorded solution has a word for each tick: a dot to wait, or the index of an ant to pin.
  key: Text,
  deadline: Int,
}

// Returns none if the draft breaks a rule, or its key doesn't solve it.
pub fn Draft.exam(self) -> Exam? { Exam.of(try @puzzle(), try parse_moves(@key)) }

pub fn Draft.puzzle(self) -> Puzzle? {
  var ants = List<Ant>()
  for (letter, index, at, heading) in @ants {
    trail = try Trail.through(try @trails.get(index))
    ants.push(try Ant.on(Frozen.of(trail), square(at), letter, heading))
  }

  lines = @lines.map(((at, answer, question)) => Line { start: square(at), answer, question })
  Puzzle.of(@title, @advice, lines, try Colony.of(ants), @deadline)
}

pub fn parse_moves(text: Str) -> List<Move>? {
  var moves = List<Move>()
  for word in text.words() {
    moves.push(if word == "." { :wait } else { :sugar(try word.to_int()) })
  }

  moves
}

fn square(at: (Int, Int)) -> Square { Square { column: at.0, row: at.1 } }
