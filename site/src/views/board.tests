import test_tabs { BrowserTab, css, open_tab, wait }
import ../player { canvas, play, point_at_square, spelling_point, time_left }

with test_tabs

const ant_blue = (0x25, 0x63, 0xb8)
const ant_body = (0x17, 0x2c, 0x52)
const trail_blue = (0x7a, 0xa5, 0xdc)
const white = (255, 255, 255)
const red_pen = (0xc6, 0x28, 0x32)

// The color at some hundredths of a square across and down from a square's center.
fn color_near(tab: BrowserTab, column: Int, row: Int, across: F64, down: F64) -> (Int, Int, Int) {
  (x, y) = spelling_point(tab, column, row)
  color = tab.color_at(canvas, x + across * 0.96, y + down * 0.96)
  (color.r, color.g, color.b)
}

// The squares of Spelling that show the disc of a free ant, beside its letter.
fn drawn_ants(tab: BrowserTab) -> List<(Int, Int)> {
  wait(2s)
  trail = [(2, 0), (1, 0), (0, 0), (0, 1), (0, 2), (0, 3), (1, 3), (2, 3), (3, 3), (4, 3), (5, 3)]
  trail.filter(((column, row)) => color_near(tab, column, row, 0.0, 18.0) == ant_blue)
}

test "the ants are drawn where they are, and a rewind puts them back" {
  tab = open_tab("/")
  expect drawn_ants(tab) == [(2, 0), (0, 1), (1, 3)]
  play(tab, ". . . 0 . .")
  expect drawn_ants(tab) == [(1, 3), (2, 3)]
  expect color_near(tab, 4, 3, 0.0, 0.0) != trail_blue
  tab.click("Back to the start")
  expect drawn_ants(tab) == [(2, 0), (0, 1), (1, 3)]
}

test "an ant that has turned back from sugar is drawn facing the other way" {
  tab = open_tab("/")
  play(tab, ". . . 0")
  wait(2s)

  // An ant's tail is wider than its head, so this point is on the tail alone.
  expect color_near(tab, 2, 3, -38.0, 11.0) == ant_body
  expect color_near(tab, 2, 3, 44.0, 8.0) != ant_body
  play(tab, ". .")
  wait(2s)
  expect color_near(tab, 2, 3, 44.0, 8.0) == ant_body
}

test "a trail fades where no free ant can reach" {
  tab = open_tab("/")
  solid = [-4.0, 0.0, 4.0, 8.0]
  wait(1s)
  expect solid.all(across => color_near(tab, 5, 3, across, 0.0) == trail_blue)

  // N is left between A and T, so nobody can get round the right of the loop.
  play(tab, "0 2")
  wait(2s)
  expect not solid.all(across => color_near(tab, 5, 3, across, 0.0) == trail_blue)
}

test "pointing at an ant numbers the squares that it's coming to" {
  tab = open_tab("/")
  point_at_square(tab, 1, 3)
  wait(1s)
  expect tab.texts(css(".studied")) == ["T"]

  // T's twelfth step is to the square in column 3 and row 1.
  expect color_near(tab, 2, 3, 0.0, 13.0) == white and color_near(tab, 3, 1, 0.0, 13.0) == white
  expect color_near(tab, 2, 1, 0.0, 13.0) != white
  point_at_square(tab, 5, 2)
  wait(1s)
  expect color_near(tab, 2, 3, 0.0, 13.0) != white
}

test "a finger that rests on an ant only studies it" {
  tab = open_tab("/")
  (x, y) = spelling_point(tab, 1, 3)
  tab.finger_down(canvas, x, y)
  wait(1s)
  tab.finger_up()
  expect tab.texts(css(".studied")) == ["T"] and time_left(tab) == "24 ticks left"
}

// Which of some points on a free ant's disc are covered by its letter.
fn letter_shape(tab: BrowserTab, column: Int, row: Int) -> List<Bool> {
  wait(2s)
  points = [-8.0, 0.0, 8.0].flat_map(across => [-9.0, -3.0, 3.0, 9.0].map(down => (across, down)))
  points.map(((across, down)) => color_near(tab, column, row, across, down).0 > 150)
}

test "each ant carries its own letter along with it" {
  tab = open_tab("/")
  shapes = [letter_shape(tab, 1, 3), letter_shape(tab, 0, 1), letter_shape(tab, 2, 0)]
  expect shapes[0] != shapes[1] and shapes[1] != shapes[2] and shapes[0] != shapes[2]
  play(tab, ". .")
  expect [letter_shape(tab, 3, 3), letter_shape(tab, 0, 3), letter_shape(tab, 0, 0)] == shapes
}

test "the red pen ticks a line only once it holds a word" {
  tab = open_tab("/")
  play(tab, ". . . 0 . 1 .")
  wait(2s)
  expect color_near(tab, 4, 3, 50.0, -38.0) != red_pen
  play(tab, "2")
  wait(2s)
  expect color_near(tab, 4, 3, 50.0, -38.0) == red_pen
}
