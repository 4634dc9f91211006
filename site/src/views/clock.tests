import test_tabs { becomes_true, css, open_tab, wait }
import ../player { answers, notice, open_slowly, play, rewound, time_left }

with test_tabs

test "the timeline goes back and forth through the sugar, and stops where the exam was passed" {
  tab = open_tab("/")
  play(tab, ". . . 0 . 1 . 2")
  tab.type("Tick", "5")
  expect answers(tab) == ["__T"] and rewound(tab) == ["N", "A"]
  tab.type("Tick", "20")
  expect answers(tab) == ["ANT"] and tab.value("Tick") == "8"
  tab.type("Tick", "22")
  expect tab.value("Tick") == "8"

  tab.click("Back to the start")
  play(tab, "1")
  expect tab.texts(css(".lump")) == ["N"]
}

test "a lump's mark is above the tick that it took" {
  tab = open_tab("/")
  play(tab, ". . . . . 1")
  (marks, lump) = (tab.bounding_box(css(".marks")), tab.bounding_box(css(".lump")))
  expect (lump.x + lump.width / 2.0 - (marks.x + marks.width * 6.0 / 24.0)).abs() < 1.0
}

test "the clock runs until it's stopped, sugar is dropped, or time is up" {
  tab = open_slowly("/", frames_a_second: 10)
  tab.click("Run the clock")
  wait(1s)
  tab.click("Stop the clock")
  wait(2s)
  expect time_left(tab) == "22 ticks left"

  tab.click("Run the clock")
  play(tab, "0")
  wait(2s)
  expect time_left(tab) == "20 ticks left"

  tab.click("Run the clock")
  wait(20s)
  expect time_left(tab) == "0 ticks left" and tab.is_disabled("Run the clock")
}

test "the clock replays the sugar that was rewound, and then waits" {
  tab = open_slowly("/", frames_a_second: 4)
  play(tab, ". . . 0 . 1")
  tab.click("Back to the start")
  tab.click("Run the clock")
  expect becomes_true(10s, () => tab.value("Tick") == "6")
  expect answers(tab) == ["_NT"]
  wait(20s)
  expect tab.value("Tick") == "24" and tab.is_visible("Pencils down. Hand it over.")
  expect answers(tab) == ["_NT"] and tab.texts(css(".lump")) == ["T", "N"]
}

test "the clock replays the player's own pass, and stops there with its grade" {
  tab = open_slowly("/", frames_a_second: 4)
  play(tab, ". . . 0 . 1 . 2")
  tab.click("Sit it again")
  tab.click("Run the clock")
  wait(10s)
  expect tab.value("Tick") == "8" and answers(tab) == ["ANT"] and tab.is_disabled("Run the clock")
  expect tab.is_visible("A+. Flawless. I shall be checking your sleeves.")
  tab.click("Exams")
  expect tab.texts(css(".subjects li"))[0] == "1. Spelling Passed in 8 ticks A+ Watch my best"
}

test "waiting a tick in place of rewound sugar leaves the clock none to replay" {
  tab = open_slowly("/", frames_a_second: 4)
  play(tab, ". . . 0 . 1")
  for _ in 0..3 { tab.click("Rewind") }
  expect tab.texts(css(".lump")) == ["T", "N"]
  play(tab, ".")
  expect tab.texts(css(".lump")) == []
  tab.click("Run the clock")
  wait(20s)
  expect answers(tab) == ["___"] and tab.is_visible("Pencils down. Hand it over.")
}

test "the clock doesn't run while the tab is hidden" {
  tab = open_tab("/")
  tab.click("Run the clock")
  tab.hide()
  wait(30s)
  expect time_left(tab) == "23 ticks left"
}

test "an exam can be passed with the keyboard alone" {
  tab = open_tab("/")
  tab.press("t")
  expect notice(tab) == "No free T is standing in a box." and time_left(tab) == "24 ticks left"
  for key in "right right right right left t right shift+n right a".words() { tab.press(key) }
  expect answers(tab) == ["ANT"]
  tab.press("home")
  expect time_left(tab) == "24 ticks left"
}

test "an arrow key on the timeline moves one tick, and not two" {
  tab = open_tab("/")
  tab.press_in("Tick", "right")
  expect time_left(tab) == "23 ticks left"
}

test "the arrow keys on the timeline replay the sugar that was rewound" {
  tab = open_tab("/")
  play(tab, ". . . 0 . 1")
  tab.click("Back to the start")
  for _ in 0..5 { tab.press_in("Tick", "right") }
  expect answers(tab) == ["__T"] and tab.texts(css(".lump")) == ["T", "N"]
}

test "the timeline keeps the focus when it comes to a pass, so its arrow keys go on replaying" {
  tab = open_tab("/")
  play(tab, ". . . 0 . 1 . 2")
  expect tab.is_focused("Next exam")
  tab.click("Rewind")
  tab.press_in("Tick", "end")
  expect tab.is_focused("Tick")
  for key in ["left", "right"] { tab.press(key) }
  expect answers(tab) == ["ANT"]
}

test "dragging the timeline goes on working as the verdict comes and goes" {
  tab = open_tab("/")
  play(tab, ". . . 0 . 1 . 2")
  tab.click("Back to the start")
  width = tab.bounding_box("Tick").width
  tab.point_at("Tick", 9.0, 28.0)
  tab.pointer_down()
  tab.point_at("Tick", width / 2.0, 28.0)
  expect answers(tab) == ["ANT"]
  tab.point_at("Tick", 9.0 + (width - 18.0) * 4.0 / 24.0, 28.0)
  tab.pointer_up()
  expect answers(tab) == ["__T"] and time_left(tab) == "20 ticks left"
}

test "a typed letter that two ants in boxes both carry pins neither" {
  tab = open_tab("/?exam=12")
  play(tab, ". . .")
  tab.press("a")
  expect notice(tab) == "More than one A is in a box. Click the one that you mean."
  expect tab.count(css(".lump")) == 0
}
