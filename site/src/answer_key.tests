// What the page makes of a sitting, once the answer key has been started.
import test_tabs { BrowserTab, css, wait }
import ./player {
  answers, called_partly_copied, called_the_key, no_grade_warning, notice, open_slowly, play,
  rewound, says_no_grade, time_left, verdict,
}

with test_tabs

const top_grade = "A+. Flawless. I shall be checking your sleeves."

fn open_and_watch_key(exam: Int) -> BrowserTab {
  tab = open_slowly("/?exam={exam}")
  player.watch_key(tab)
  tab
}

fn passes_on_report_card(tab: BrowserTab) -> List<Text> {
  tab.click("Exams")
  subjects = tab.texts(css(".subjects li"))
  tab.click("Close")
  subjects.filter(subject => subject.contains("Passed"))
}

test "a pass after rewinding the key to the start is graded and recorded" {
  tab = open_and_watch_key(2)
  for _ in 0..10 { tab.click("Rewind") }
  play(tab, ". . 3 . . . . . 1 0")
  expect answers(tab) == ["BAR"] and verdict(tab) == top_grade
  expect passes_on_report_card(tab) == ["2. Biology Passed in 10 ticks A+ Watch my best"]
}

test "sugar that's dropped before the key's first lump begins the player's own sitting" {
  tab = open_and_watch_key(2)
  tab.type("Tick", "2")
  play(tab, "3 . . . . . 1 0")
  expect answers(tab) == ["BAR"] and verdict(tab) == top_grade
  expect passes_on_report_card(tab) == ["2. Biology Passed in 10 ticks A+ Watch my best"]
}

test "dragging the timeline or running the clock from the start only replays the key" {
  is_dragged = each(true, false)
  tab = open_and_watch_key(2)
  tab.type("Tick", "0")
  if is_dragged {
    tab.type("Tick", "10")
  } else {
    tab.click("Run the clock")
    wait(15s)
  }

  expect answers(tab) == ["BAT"] and verdict(tab) == called_the_key
  expect passes_on_report_card(tab) == []
}

test "the arrow keys on the timeline only replay the key" {
  tab = open_and_watch_key(1)
  tab.type("Tick", "0")
  for _ in 0..8 { tab.press_in("Tick", "right") }
  expect answers(tab) == ["ANT"] and verdict(tab) == called_the_key
}

test "waiting a tick at the start takes the key off the timeline" {
  tab = open_and_watch_key(2)
  tab.type("Tick", "0")
  expect tab.texts(css(".lump")) == ["T", "A", "B"] and notice(tab) != ""
  play(tab, ".")
  expect tab.texts(css(".lump")) == [] and notice(tab) == ""
  tab.type("Tick", "24")
  expect tab.count(css(".roster .pinned")) == 0 and answers(tab) == ["___"]
  expect verdict(tab) == "Pencils down. Hand it over."
}

test "the notice says how to begin from the start, and to go back once the key's sugar is down" {
  tab = open_and_watch_key(1)
  for tick in [0, 3] {
    tab.type("Tick", "{tick}")
    expect notice(tab)
      == "This is the answer key. Wait a tick or drop sugar to begin your own sitting."
  }

  tab.type("Tick", "4")
  expect notice(tab) == ""
    and tab.texts(no_grade_warning) == [
      "This is the answer key, so it will earn no grade. Go back to the start to sit the exam yourself.",
    ]

  tab.type("Tick", "8")
  expect notice(tab) == "This is the answer key. Go back to the start to sit the exam yourself."
}

test "following a hint on top of the key's sugar never hides that there's no grade" {
  tab = open_and_watch_key(1)
  tab.type("Tick", "4")
  tab.click("Hint")
  expect notice(tab)
    == "Your neighbor whispers: “Wait 1 tick, then pin N (ant 2) in box 2 of line 1.”"
  expect says_no_grade(tab)
  play(tab, ". 1")
  expect notice(tab) == "N is pinned in box 2 of line 1." and says_no_grade(tab)
  tab.type("Tick", "2")
  expect not says_no_grade(tab)
}

test "a refused move at the start leaves the key on the timeline" {
  tab = open_and_watch_key(1)
  tab.type("Tick", "0")
  tab.press("t")
  expect notice(tab) == "No free T is standing in a box." and time_left(tab) == "24 ticks left"
  tab.type("Tick", "8")
  expect verdict(tab) == called_the_key and passes_on_report_card(tab) == []
}

test "dropping only the key's last lump by hand is still the key" {
  tab = open_and_watch_key(1)
  tab.click("Rewind")
  play(tab, "2")
  expect answers(tab) == ["ANT"] and verdict(tab) == called_the_key
  expect passes_on_report_card(tab) == []
}

test "the key's moves are graded and recorded if they're all made by hand" {
  tab = open_and_watch_key(1)
  tab.type("Tick", "0")
  play(tab, ". . . 0 . 1 . 2")
  expect verdict(tab) == top_grade
  expect passes_on_report_card(tab) == ["1. Spelling Passed in 8 ticks A+ Watch my best"]
}

test "another word on top of the key's sugar is partly copied, until it's all done by hand" {
  tab = open_and_watch_key(3)
  tab.type("Tick", "10")
  expect tab.texts(css(".roster .pinned")) == ["E", "A"]
  play(tab, ". . . . . . . . 1 4")
  expect answers(tab) == ["MAKE"] and tab.value("Tick") == "20"
  expect verdict(tab) == called_partly_copied and passes_on_report_card(tab) == []
  tab.click("Rewind")
  expect tab.texts(no_grade_warning) == [
    "This page has sugar from the answer key, so it will earn no grade. Go back to the start to sit the exam yourself.",
  ]

  tab.type("Tick", "0")
  play(tab, ". . . . 0 . . . . 2 . . . . . . . . 1 4")
  expect answers(tab) == ["MAKE"] and verdict(tab) == "B. Adequate. The ants did most of the work."
  expect passes_on_report_card(tab) == ["3. Geography Passed in 20 ticks B Watch my best"]
}

test "taking back the key's lumps saves nothing, and what's left of the key earns no grade" {
  tab = open_slowly("/?exam=1")
  play(tab, ". 0")
  player.watch_key(tab)
  tab.type("Tick", "6")
  player.take_back(tab, 1)
  expect says_no_grade(tab) and player.lumps(tab) == ["T", "A"]
  tab.type("Tick", "13")
  play(tab, "1")
  expect verdict(tab) == called_partly_copied and passes_on_report_card(tab) == []
  tab.reload()
  expect player.position(tab) == "2 T__"
}

test "once the key's sugar is all taken back, my next move begins my own sitting" {
  tab = open_slowly("/?exam=1")
  play(tab, ". 0")
  player.watch_key(tab)
  tab.type("Tick", "5")
  player.take_back(tab, 0)
  expect not says_no_grade(tab) and player.warns_of_replacing(tab)
  tab.click("Rewind")
  expect notice(tab)
    == "None of the key's sugar is on this page. Make a move to begin your own sitting."
  expect player.lumps(tab) == ["N", "A"]
  play(tab, ".")
  tab.reload()
  expect player.position(tab) == "5 ___" and player.lumps(tab) == []
}

test "a key that's had a lump taken back is still called the key before that lump's tick" {
  tab = player.open_on((1280, 800), "/?exam=1").tab
  player.watch_key(tab)
  tab.type("Tick", "7")
  player.take_back(tab, 0)
  tab.type("Tick", "2")
  expect player.lumps(tab) == ["N", "A"] and rewound(tab) == ["N", "A"]
  expect notice(tab)
    == "This is the answer key. Wait a tick or drop sugar to begin your own sitting."
  tab.type("Tick", "4")
  expect notice(tab)
    == "None of the key's sugar is on this page. Make a move to begin your own sitting."
}
