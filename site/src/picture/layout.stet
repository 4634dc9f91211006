// Where the squares of an exam fall on the canvas.
import ../rules/exam { Puzzle }
import ../rules/line { Line }
import ../rules/trail { Square }

// The picture is drawn in these units, whatever its size on the screen.
pub const width = 720.0
pub const height = 600.0

const margin = 12.0
const largest_cell = 96.0

pub data Point { x: F64, y: F64 }

pub fn Point.toward(self, other: Point, share: F64) -> Point {
  Point { x: @x + (other.x - @x) * share, y: @y + (other.y - @y) * share }
}

pub fn Point.distance_to(self, other: Point) -> F64 { (other.x - @x).hypot(other.y - @y) }

// `corner` is the top left of the square in column 0 and row 0.
pub data Layout { cell: F64, corner: Point }

// Centers the exam's trails, and makes them as large as will fit.
pub fn Layout.of(puzzle: Puzzle) -> Layout {
  squares = puzzle.start.ants.flat_map(ant => ant.trail.squares)
  (left, right) = extent(squares.map(square => square.column))
  (top, bottom) = extent(squares.map(square => square.row))
  fitting = min((width - 2.0 * margin) / (right - left), (height - 2.0 * margin) / (bottom - top))
  cell = min(largest_cell, fitting)
  Layout {
    cell,
    corner: Point {
      x: (width - cell * (left + right)) / 2.0,
      y: (height - cell * (top + bottom)) / 2.0,
    },
  }
}

// The outer edges of some columns or rows.
fn extent(indexes: [Int]) -> (F64, F64) {
  (F64(indexes.min() else 0), F64(indexes.max() else 0) + 1.0)
}

pub fn Layout.center(self, square: Square) -> Point {
  Point {
    x: @corner.x + (F64(square.column) + 0.5) * @cell,
    y: @corner.y + (F64(square.row) + 0.5) * @cell,
  }
}

// The top and bottom of the tallest strip across the canvas that has no answer box in it.
pub fn Layout.clear_strip(self, lines: [Line]) -> (F64, F64) {
  var tallest = (0.0, 0.0), top = 0.0
  for line in lines.sorted_by(line => line.start.row) {
    bottom = @center(line.start).y - @cell / 2.0
    if bottom - top > tallest.1 - tallest.0 { tallest = (top, bottom) }
    top = bottom + @cell
  }

  if height - top > tallest.1 - tallest.0 { (top, height) } else { tallest }
}
