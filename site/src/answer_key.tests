// What the page makes of a sitting, once the answer key has been started.
import test_tabs { BrowserTab, css, open_tab, wait }
import ./player { answers, notice, play, time_left }

with test_tabs

const top_grade = "A+. Flawless. I shall be checking your sleeves."
const called_the_key = "That is my own answer key."

fn open_and_watch_key(exam: Int) -> BrowserTab {
  tab = open_tab("/?exam={exam}")
  tab.set_frame_rate(2)
  tab.click("Answer key")
  tab.click("Watch it")
  expect test_tabs.becomes_true(30s, () => tab.is_visible(called_the_key))
  tab
}

fn verdict(tab: BrowserTab) -> Text { tab.texts(css(".verdict h3")).join("") }

fn passes_on_report_card(tab: BrowserTab) -> List<Text> {
  tab.click("Exams")
  subjects = tab.texts(css(".subjects li"))
  tab.click("Close")
  subjects.filter(subject => subject.contains("Passed"))
}

test "a pass after rewinding the key to the start is graded and recorded" {
  tab = open_and_watch_key(2)
  for _ in 0..10 { tab.click("Rewind") }
  play(tab, ". . 3 . . . . . 1 0")
  expect answers(tab) == ["BAR"] and verdict(tab) == top_grade
  expect passes_on_report_card(tab) == ["2. Biology Passed in 10 ticks A+"]
}

test "sugar that's dropped before the key's first lump begins the player's own sitting" {
  tab = open_and_watch_key(2)
  tab.type("Tick", "2")
  play(tab, "3 . . . . . 1 0")
  expect answers(tab) == ["BAR"] and verdict(tab) == top_grade
  expect passes_on_report_card(tab) == ["2. Biology Passed in 10 ticks A+"]
}

test "dragging the timeline or running the clock from the start only replays the key" {
  is_dragged = each(true, false)
  tab = open_and_watch_key(2)
  tab.type("Tick", "0")
  if is_dragged {
    tab.type("Tick", "10")
  } else {
    tab.click("Run the clock")
    wait(15s)
  }

  expect answers(tab) == ["BAT"] and verdict(tab) == called_the_key
  expect passes_on_report_card(tab) == []
}

test "waiting a tick at the start takes the key off the timeline" {
  tab = open_and_watch_key(2)
  tab.type("Tick", "0")
  expect tab.texts(css(".lump")) == ["T", "A", "B"] and notice(tab) != ""
  play(tab, ".")
  expect tab.texts(css(".lump")) == [] and notice(tab) == ""
  tab.type("Tick", "24")
  expect tab.count(css(".roster .pinned")) == 0 and answers(tab) == ["___"]
  expect verdict(tab) == "Pencils down. Hand it over."
}

test "a refused move at the start leaves the key on the timeline" {
  tab = open_and_watch_key(1)
  tab.type("Tick", "0")
  tab.press("t")
  expect notice(tab) == "No free T is standing in a box." and time_left(tab) == "24 ticks left"
  tab.type("Tick", "8")
  expect verdict(tab) == called_the_key and passes_on_report_card(tab) == []
}

test "dropping only the key's last lump by hand is still the key" {
  tab = open_and_watch_key(1)
  tab.click("Rewind")
  play(tab, "2")
  expect answers(tab) == ["ANT"] and verdict(tab) == called_the_key
  expect passes_on_report_card(tab) == []
}

test "the key's moves are graded and recorded if they're all made by hand" {
  tab = open_and_watch_key(1)
  tab.type("Tick", "0")
  play(tab, ". . . 0 . 1 . 2")
  expect verdict(tab) == top_grade
  expect passes_on_report_card(tab) == ["1. Spelling Passed in 8 ticks A+"]
}
