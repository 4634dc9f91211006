import ../exams/syllabus

test "each exam's trails are centered on the canvas, and fit inside it" {
  for exam in syllabus.exams {
    layout = Layout.of(exam.paper)
    centers = exam.paper.start.ants.flat_map(ant => ant.trail.squares).map(it => layout.center(it))
    for (places, size) in [(centers.map(it => it.x), width), (centers.map(it => it.y), height)] {
      (first, last) = (places.min() else 0.0, places.max() else 0.0)
      expect first >= layout.cell / 2.0 and (first + last - size).abs() < 0.001
    }
  }
}
