import ../exams/dreams
import ../exams/syllabus
import ../rules/line { Line }

test "each exam's trails are centered on the canvas, and fit inside it" {
  for exam in syllabus.exams {
    layout = Layout.of(exam.puzzle)
    centers = exam.puzzle.start.ants.flat_map(ant => ant.trail.squares).map(it => layout.center(it))
    for (places, size) in [(centers.map(it => it.x), width), (centers.map(it => it.y), height)] {
      (first, last) = (places.min() else 0.0, places.max() else 0.0)
      expect first >= layout.cell / 2.0 and (first + last - size).abs() < 0.001
    }
  }
}

fn boxes_on_canvas(puzzle: Puzzle) -> (F64, List<(Point, Int)>) {
  layout = Layout.of(puzzle)
  (layout.cell, puzzle.lines.map(line => (layout.center(line.start), line.size())))
}

// So whatever is clear of the boxes in every set exam is clear of them in a dream.
test "a dream has its boxes just where one of the set exams has" {
  boxes = boxes_on_canvas(dreams.dream(each(1..=60)).puzzle)
  expect syllabus.exams.any(exam => boxes_on_canvas(exam.puzzle) == boxes)
}

type Row = Int where 0 <= it < 10

test "the clear strip is the longest run of rows with no line, in any order" (rows: List<Row>) {
  layout = Layout { cell: 60.0, corner: Point { x: 0.0, y: 0.0 } }
  lines = rows.map(row => Line { start: Square { column: 0, row }, answer: "ANT", question: "" })
  (top, bottom) = layout.clear_strip(lines)
  picture = List.filled_by(10, row => if rows.has(row) { "#" } else { "." }).join("")
  longest = picture.split('#').list().map(run => run.size).max() else 0
  expect 0.0 <= top and bottom <= height and bottom - top == 60.0 * F64(longest)
  for row in rows {
    expect 60.0 * F64(row + 1) <= top or 60.0 * F64(row) >= bottom
  }
}
