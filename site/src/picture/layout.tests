import ../exams/dreams
import ../exams/syllabus

test "each exam's trails are centered on the canvas, and fit inside it" {
  for exam in syllabus.exams {
    layout = Layout.of(exam.paper)
    centers = exam.paper.start.ants.flat_map(ant => ant.trail.squares).map(it => layout.center(it))
    for (places, size) in [(centers.map(it => it.x), width), (centers.map(it => it.y), height)] {
      (first, last) = (places.min() else 0.0, places.max() else 0.0)
      expect first >= layout.cell / 2.0 and (first + last - size).abs() < 0.001
    }
  }
}

fn boxes_on_canvas(paper: Paper) -> (F64, List<(Point, Int)>) {
  layout = Layout.of(paper)
  (layout.cell, paper.lines.map(line => (layout.center(line.start), line.size())))
}

// So whatever is clear of the boxes in every set exam is clear of them in a dream.
test "a dream has its boxes just where one of the set exams has" {
  boxes = boxes_on_canvas(dreams.dream(each(1..=60)).paper)
  expect syllabus.exams.any(exam => boxes_on_canvas(exam.paper) == boxes)
}
