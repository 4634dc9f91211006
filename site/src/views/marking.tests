// What the teacher's red pen puts on the canvas, once the exam is over.
import test_tabs { BrowserTab, wait }
import ../exams/dreams
import ../exams/syllabus
import ../picture/layout { Layout }
import ../player { answers, canvas, open_slowly, play, slow_pass }
import ../rules/exam { Puzzle }

with test_tabs

// Reduced motion brings the marking to its end by the next frame.
fn open_calmly(address: Str) -> BrowserTab {
  tab = open_slowly(address)
  tab.set_reduced_motion(true)
  expect tab.bounding_box(canvas).width == layout.width
  tab
}

fn is_red(tab: BrowserTab, x: F64, y: F64) -> Bool {
  color = tab.color_at(canvas, x, y)
  (color.r, color.g, color.b) == (0xc6, 0x28, 0x32)
}

// Nothing else is red down the middle of an unpassed page.
fn has_stamp(tab: BrowserTab) -> Bool {
  wait(1s)
  for y in 0..600 by 3 {
    if is_red(tab, 360.0, F64(y)) { return true }
  }

  false
}

// The stamp is wider than a box, so it can't cover one without making some of its dark outline pale
// or red. The points miss the rounded corners, each line's number, and the middle of each side,
// where a trail crosses.
fn covered_boxes(tab: BrowserTab, puzzle: Puzzle) -> List<Text> {
  wait(1s)
  placed = Layout.of(puzzle)
  outline = [
    (0.45, -0.5), (0.45, 0.5), (-0.45, 0.5), (-0.25, -0.5), (0.25, 0.5), (-0.5, -0.25), (0.5, 0.25),
  ]
  var covered = List<Text>()
  for number, line in puzzle.lines {
    for box in 0..line.size() {
      at = placed.center(line.box(box))
      is_covered = outline.any(((across, down)) => {
        tab.color_at(canvas, at.x + across * placed.cell, at.y + down * placed.cell).r > 150
      })

      if is_covered { covered.push("box {box + 1} of line {number + 1}") }
    }
  }

  covered
}

test "a collected page is stamped clear of its answer, until it's rewound" {
  tab = open_calmly("/?exam=4")
  play(tab, ". . . . 2 . 4")
  tab.type("Tick", "34")
  expect has_stamp(tab) and answers(tab) == ["_EN", "___"]
  expect covered_boxes(tab, syllabus.exams[3].puzzle) == []
  tab.click("Rewind")
  expect not has_stamp(tab)
}

test "every set exam is stamped, and the stamp covers none of its boxes" {
  number = each(1..=syllabus.exams.size)
  puzzle = syllabus.exams[number - 1].puzzle
  tab = open_calmly("/?exam={number}")
  tab.type("Tick", "{puzzle.deadline}")
  expect has_stamp(tab) and covered_boxes(tab, puzzle) == []
}

test "a dream is stamped, and the stamp covers none of its boxes" {
  number = each(1, 42, 390_037, dreams.last)
  puzzle = dreams.dream(number).puzzle
  tab = open_calmly("/?dream={number}")
  tab.type("Tick", "{puzzle.deadline}")
  expect has_stamp(tab) and covered_boxes(tab, puzzle) == []
}

// Tells three grades apart by their shapes. The rows lean as the writing does, and run from near
// the top of a capital to its foot.
fn written_grade(tab: BrowserTab) -> Text {
  wait(1s)
  (sine, cosine) = ((-0.16).sin(), (-0.16).cos())
  columns = List.filled_by(21, index => 5.0 * F64(index) - 50.0)
  rows = List.filled_by(20, index => 2.0 * F64(index) - 16.0).map(down => {
    columns.filter(across => {
      is_red(tab, 628.0 + across * cosine - down * sine, 76.0 + across * sine + down * cosine)
    })
  })

  if rows.all(row => row.is_empty()) { return "nothing" }
  has_gap_above_dots = rows.any(row => row.is_empty())
  is_wide = rows.any(row => row.any(across => across.abs() >= 35.0))
  has_upright = columns.any(across => rows.all(row => row.has(across)))
  if has_gap_above_dots {
    "?!"
  } else if is_wide {
    "A+"
  } else if has_upright {
    "B"
  } else {
    "another"
  }
}

test "the grade on the canvas is the one that was earned, and a copied page gets none" {
  set_time_limit(2m)
  tab = open_calmly("/?exam=1")
  play(tab, slow_pass)
  expect written_grade(tab) == "B"
  tab.click("Sit it again")
  expect written_grade(tab) == "nothing"
  tab.click("Answer key")
  tab.click("Watch it")
  wait(10s)
  expect written_grade(tab) == "?!"
  tab.click("Sit it yourself")
  play(tab, ". . . 0 . 1 . 2")
  expect written_grade(tab) == "A+"
}
