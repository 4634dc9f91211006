// A small exam that the rules' tests share.
import ./colony { Colony, Move }
import ./draft { Draft, parse_moves }
import ./exam { Exam }

// T, O and P each have a loop, and step into their boxes at tick 1. S is spare, and gets to the
// first box at tick 3 if nothing is in its way.
pub const top = Draft {
  title: "Sample",
  lines: [((1, 1), "TOP", "Not the bottom")],
  trails: [
    [(0, 0), (1, 0), (1, 1), (0, 1)],
    [(2, 0), (3, 0), (3, 1), (2, 1)],
    [(3, 1), (4, 1), (4, 2), (3, 2)],
    [(0, 1), (1, 1), (1, 3), (0, 3)],
  ],
  ants: [
    ('T', 0, (1, 0), :forward),
    ('O', 1, (2, 0), :backward),
    ('P', 2, (3, 2), :forward),
    ('S', 3, (0, 3), :forward),
  ],
  key: ". 0 . . . 2 . . . 1",
  deadline: 16,
}

pub fn exam() -> Exam { top.exam() else panic("the sample's key doesn't solve it") }

// Z is a second spare. It shares P's loop, and gets to the last box at tick 3. The key pins it
// first, where it does no harm.
pub fn crowded() -> Exam {
  draft = Draft { ..top, ants: top.ants + [('Z', 2, (4, 1), :forward)], key: "4 0 . . . 2 . . . 1" }
  draft.exam() else panic("the crowded sample's key doesn't solve it")
}

pub fn moves(text: Str) -> List<Move> { parse_moves(text) else panic("those aren't moves") }

pub fn colony_after(text: Str) -> Colony {
  var colony = exam().puzzle.start
  for move in moves(text) { colony = colony.after(move) }
  colony
}
