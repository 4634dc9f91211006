import test_tabs { css, open_tab, wait }
import ./exams/syllabus
import ./player {
  answers, canvas, click_square, notice, open_slowly, play, point_at_square, time_left,
}

with test_tabs

test "the clock counts down as time goes by, and up again on a rewind" {
  tab = open_tab("/")
  expect time_left(tab) == "24 ticks left" and tab.is_disabled("Rewind")
  play(tab, ". .")
  tab.click("Rewind")
  expect time_left(tab) == "23 ticks left"
}

// This is the example in README.md.
test "clicking ants as they stand in the boxes spells a word" {
  tab = open_tab("/")
  play(tab, ". . .")
  expect answers(tab) == ["___"]
  click_square(tab, 4, 3)
  expect answers(tab) == ["__T"] and notice(tab) == "T is pinned in box 3 of line 1."
  play(tab, ".")
  click_square(tab, 3, 3)
  play(tab, ".")
  click_square(tab, 2, 3)
  expect answers(tab) == ["ANT"] and tab.texts(css(".mark")) == ["Correct."]
  expect time_left(tab) == "16 ticks left" and tab.is_disabled("Wait a tick")
  expect player.verdict(tab).starts_with("A+.")
  tab.click("Next exam")
  expect player.title(tab) == "Biology"
}

test "a second click on an ant, or one on bare paper, costs no time" {
  tab = open_tab("/")
  click_square(tab, 5, 2)
  expect time_left(tab) == "24 ticks left"
  click_square(tab, 1, 3)
  expect notice(tab) == "T is pinned outside the boxes."
  click_square(tab, 1, 3)
  expect notice(tab) == "T has its sugar already. Take it back"
  expect time_left(tab) == "23 ticks left"
}

test "a press that slides off, is interrupted or uses the right button drops no sugar" {
  tab = open_tab("/")
  point_at_square(tab, 1, 3)
  tab.right_click(canvas)
  point_at_square(tab, 1, 3)
  tab.pointer_down()
  point_at_square(tab, 0, 1)
  tab.pointer_up()
  (x, y) = player.spelling_point(tab, 1, 3)
  tab.finger_down(canvas, x, y)
  tab.cancel_touch()
  expect time_left(tab) == "24 ticks left"

  tab.finger_down(canvas, x, y)
  tab.finger_up()
  expect time_left(tab) == "23 ticks left"
}

test "a rewind takes the sugar back" {
  tab = open_tab("/")
  play(tab, ". . . 0")
  expect tab.texts(css(".roster .pinned")) == ["T"]
  tab.click("Rewind")
  expect answers(tab) == ["___"] and tab.count(css(".roster .pinned")) == 0
}

test "a line says so once no word can fit it" {
  tab = open_tab("/")
  play(tab, ". 0")
  expect answers(tab) == ["T__"] and tab.count(css(".mark")) == 0
  play(tab, ". 1")
  expect tab.texts(css(".mark")) == ["No word fits now."]
}

test "the warning is only on the line that's lost, and a rewind takes it back" {
  tab = open_tab("/?exam=6")
  play(tab, ". 0 1")
  expect answers(tab) == ["_T__", "____"]
  expect tab.texts(css(".questions li:nth-child(1) .mark")) == []
  expect tab.texts(css(".questions li:nth-child(2) .mark")) == ["No word fits now."]
  tab.click("Rewind")
  expect tab.count(css(".mark")) == 0
}

test "the largest exam fits a phone, with the clock on the first screen" {
  tab = open_tab("/?exam=12")
  tab.resize(360, 740)
  wait(1s)
  button = tab.bounding_box("Wait a tick")
  expect not tab.overflows_horizontally(css("html")) and button.y + button.height <= 740.0
}

test "the clock's buttons fit a phone that's 320 pixels wide" {
  tab = open_tab("/")
  tab.resize(320, 568)
  button = tab.bounding_box("Run the clock")
  expect button.x + button.width <= 320.0
}

test "nothing has to be scrolled to sideways, at any width, on the desk or in a handout" {
  tab = open_slowly("/?exam=12")
  best = syllabus.exams.map(exam => "\"{exam.puzzle.title}\":{exam.key.size}").join(",")
  tab.store(:local, "crawling-exam-report", `{"best":{` + best + "}}")
  tab.resize(each(320, 340, 360, 390, 600, 864, 865, 1024), 700)
  expect not tab.overflows_horizontally(css("html"))

  // That spoils two lines, and then brings on the teacher.
  play(tab, "0 1 2")
  tab.type("Tick", "48")
  expect tab.count(css(".mark")) == 2 and not tab.overflows_horizontally(css("html"))
  for handout in ["How to play", "Words", "Exams"] {
    tab.click(handout)
    expect not tab.overflows_horizontally(css("html, dialog, dialog li"))
    tab.click("Close")
  }
}

test "with reduced motion, an ant is on its new square by the next frame" {
  tab = open_tab("/")
  tab.set_reduced_motion(true)
  tab.type("Tick", "3")
  wait(50ms)
  point_at_square(tab, 4, 3)
  expect tab.texts(css(".studied")) == ["T"]
}

test "random use doesn't break the page" {
  set_time_limit(3m)
  tab = open_slowly("/?exam=4", frames_a_second: 5)
  tab.run_random_steps(80)
}

test "a full line that isn't a word is marked wrong, and doesn't pass" {
  tab = open_tab("/")
  play(tab, ". . 0 . 1")
  tab.type("Tick", "23")
  play(tab, "2")
  expect answers(tab) == ["NTA"] and tab.texts(css(".mark")) == ["Not on my list."]
  expect tab.is_visible("Pencils down. Hand it over.")
}
