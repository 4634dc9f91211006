// Double clicks and taps. In Spelling the ants are T, N and A.
import test_tabs { BrowserTab, css, wait }
import ../player { choose_exam, lumps, notice, open_on, play, position }

with test_tabs

fn each_gap() -> Duration { each(100ms, 200ms, 400ms) }

fn rewound(tab: BrowserTab) -> List<Text> { tab.texts(css(".lump.rewound")) }

test "a double tap on Watch it plays the key, and keeps my paper" {
  phone = open_on((390, 844), "/?exam=6")
  tab = phone.tab
  play(tab, ". 0 . . 6 1 . . . . . . 4 3 2 7")
  tab.click("Answer key")
  phone.double_press("Watch it", each_gap())
  expect test_tabs.becomes_true(30s, () => tab.is_visible("That is my own answer key."))
  tab.click("Back to my paper")
  expect position(tab) == "16 _TAR MOON" and lumps(tab).size == 7
  tab.reload()
  expect position(tab) == "16 _TAR MOON" and lumps(tab).size == 7
}

test "a double click on Cancel keeps the rewound lumps" {
  laptop = open_on((1280, 800), "/?exam=7")
  tab = laptop.tab
  play(tab, ". . 5 . 4 3 . 2")
  for label in ["Back to the start", "Clean sheet"] { tab.click(label) }
  laptop.double_press("Cancel", each_gap())
  expect tab.value("Tick") == "0" and rewound(tab) == ["E", "O", "M", "R"]
}

test "a double click on the report card only opens that exam" {
  monitor = open_on((1920, 1000), "/?exam=1")
  tab = monitor.tab
  play(tab, ". . . 0 . 1")
  tab.click("Back to the start")
  choose_exam(tab, 2)
  tab.click("Exams")
  monitor.double_press(css(".subjects li:first-child > button"), each_gap())
  expect position(tab) == "0 ___" and rewound(tab) == ["T", "N"]
}

test "a double tap on Take it back stays at its tick" {
  phone = open_on((390, 844), "/?exam=1")
  tab = phone.tab
  play(tab, ". . . 0 . 1 . 2")
  player.watch_best(tab)
  tab.type("Tick", "7")
  play(tab, "0")
  phone.double_press("Take it back", each_gap())
  expect position(tab) == "7 _N_" and lumps(tab) == ["N", "A"] and rewound(tab) == ["A"]
  expect notice(tab) == "T is free again. No other lump has moved."
  tab.reload()
  expect position(tab) == "7 _N_" and rewound(tab) == ["A"]
}

test "quick presses on one control all count" {
  device = open_on(each((1280, 800), (390, 844)), "/?exam=1")
  spot = device.middle_of("Wait a tick")
  for _ in 0..3 {
    device.press_at(spot)
    wait(100ms)
  }

  expect position(device.tab) == "3 ___"
  device.double_press(css(".roster li:first-child button"), each_gap())
  expect position(device.tab) == "4 __T" and device.tab.is_visible("Take it back")
}
