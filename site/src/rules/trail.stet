// The squares of the page, and the loops that ants follow over them.

pub data Square { column: Int, row: Int }

// Whether two squares share a side.
pub fn Square.touches(self, other: Square) -> Bool {
  claim result
    == ((@row == other.row and (@column - other.column) is -1 | 1)
      or (@column == other.column and (@row - other.row) is -1 | 1))

  (@column - other.column).abs() + (@row - other.row).abs() == 1
}

pub type Heading = forward | backward

pub table Heading.reversed(self) -> Heading {
  :forward  => :backward
  :backward => :forward
}

// A place on a trail is an index into its squares.
pub type Trail { pub readonly squares: List<Square> }
  claim is_loop(@squares)

// Each square leads to the next, the last leads back to the first, and none comes twice.
fn is_loop(squares: [Square]) -> Bool {
  size = squares.size
  size >= 4
    and squares[size - 1].touches(squares[0])
    and (every place in 1..size { squares[place - 1].touches(squares[place]) })
    and (every later in 0..size {
      every earlier in 0..later { squares[earlier] != squares[later] }
    })
}

// Joins each corner, given as a column and a row, to the next. Returns none unless that's a loop.
pub fn Trail.through(corners: [(Int, Int)]) -> Trail? {
  var squares = List<Square>()
  for index, from in corners {
    to = corners[(index + 1) % corners.size]
    (across, down) = (to.0 - from.0, to.1 - from.1)
    for step in 0..max(across.abs(), down.abs()) {
      squares.push(Square {
        column: from.0 + step * across.clamp(-1, 1),
        row: from.1 + step * down.clamp(-1, 1),
      })
    }
  }

  if is_loop(squares) { Trail { squares } } else { none }
}

pub fn Trail.size(self) -> Int { @squares.size }

pub fn Trail.next(self, place: Int, heading: Heading) -> Int {
  require 0 <= place < @size()
  claim 0 <= result < @size()
  claim result == (place + (if heading == :forward { 1 } else { -1 })).floor_mod(@size())
  claim @squares[place].touches(@squares[result])

  match heading {
    :forward => if place == @size() - 1 { 0 } else { place + 1 }
    :backward => if place == 0 { @size() - 1 } else { place - 1 }
  }
}
