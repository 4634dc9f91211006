import ./draft { Draft }
import ./line { Mark }
import ./samples

fn read_after(moves: Str) -> (Text, Mark) {
  line = samples.exam().puzzle.lines[0]
  colony = samples.colony_after(moves)
  (line.letters(colony).utf8_lossy(), line.mark(colony))
}

test "ants that are only passing through the boxes don't fill them" {
  expect samples.colony_after(".").ants[..3].map(ant => ant.square().row) == [1, 1, 1]
  expect read_after(".") == ("___", :unfinished)
}

test "a line reads as the letters that are pinned on it" {
  expect read_after(". 0") == ("T__", :unfinished)
  expect read_after(samples.top.key) == ("TOP", :word)
}

test "a listed word passes even if it isn't the teacher's answer" {
  moves = "0 . . 3 . 2 . . . 1"
  expect read_after(moves) == ("SOP", :word)
  expect samples.exam().puzzle.is_solved_by(samples.moves(moves))
}

test "a full line that isn't a listed word doesn't pass" {
  var ants = samples.top.ants
  ants[0].0 = 'Z'
  expect Draft { ..samples.top, ants }.exam() is none
}

test "every line has to hold a word" {
  lines = samples.top.lines + [((1, 3), "ANT", "Six legs")]
  expect Draft { ..samples.top, lines }.puzzle() is not none
  expect Draft { ..samples.top, lines }.exam() is none
}

test "a puzzle needs a line, and each line needs a box" {
  expect Draft { ..samples.top, lines: [], ants: [] }.puzzle() is none
  lines = samples.top.lines + [((1, 3), "", "Say nothing")]
  expect Draft { ..samples.top, lines }.puzzle() is none
}

test "lines can lie end to end, but can't share a box" {
  column = each(-2..=4)
  lines = samples.top.lines + [((column, 1), "ANT", "Six legs")]
  expect (Draft { ..samples.top, lines }.puzzle() is not none) == (column is -2 | 4)
}

test "a puzzle can't have a trail that misses the boxes" {
  row = each(1, 2)
  trails = samples.top.trails + [[(2, row), (2, 4), (3, 4), (3, row)]]
  ants = samples.top.ants + [('X', 4, (2, 4), :forward)]
  expect (Draft { ..samples.top, trails, ants }.puzzle() is not none) == (row == 1)
}

test "a puzzle can't be handed out with sugar on it" {
  lines = samples.exam().puzzle.lines
  expect Puzzle.of("", "", lines, samples.colony_after("."), 16) is not none
  expect Puzzle.of("", "", lines, samples.colony_after("0"), 16) is none
}

test "a deadline has to fit on the report card" {
  deadline = each(-1, 0, 65_535, 65_536)
  expect (Draft { ..samples.top, deadline }.puzzle() is not none) == (deadline is 0 | 65_535)
}

test "a key can use the last tick, but no more" {
  expect Draft { ..samples.top, deadline: 10 }.exam() is not none
  expect Draft { ..samples.top, deadline: 9 }.exam() is none
}

test "a key can't stop short, run on, or pin an ant that isn't free" {
  for key in [
    ". 0 . . . 2",
    ". 0 . . . 2 . . . 1 .",
    ". 0 0 . . 2 . . . 1",
    ". 0 9 . . 2 . . . 1",
  ] {
    expect Draft { ..samples.top, key }.exam() is none
  }
}
