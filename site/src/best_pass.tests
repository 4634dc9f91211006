// The moves that earned each grade. In Spelling the ants are T, N and A, and in Biology they're B,
// A, T and R.
import test_tabs { css, open_blank_tab }
import ./player {
  choose_exam, lumps, notice, open_slowly, play, position, slow_pass, subject, title,
  warns_of_replacing, watch_best,
}

with test_tabs

const bar = ". . 3 . . . . . 1 0"
const bat = ". . . . 2 . . . 1 0"
const best_key = "crawling-exam-best/Spelling"

test "my best leaves my paper alone, until I carry on from it to a better grade" {
  set_time_limit(2m)
  tab = open_slowly("/?exam=1")
  play(tab, slow_pass)
  tab.click("Sit it again")
  play(tab, ". . . 0 . 1")
  expect subject(tab, 1) == "1. Spelling Passed in 14 ticks In progress B Watch my best"
  watch_best(tab)
  expect position(tab) == "14 ANT" and tab.is_visible("B. Adequate. The ants did most of the work.")
  expect notice(tab) == "This is your best pass. You can rewind, and carry on differently."
  tab.click("Back to my paper")
  expect position(tab) == "6 _NT"

  watch_best(tab)
  tab.type("Tick", "8")
  expect warns_of_replacing(tab)
  play(tab, "1")
  tab.reload()
  expect position(tab) == "9 ANT" and tab.is_visible("A. Very good, if a little sticky.")
  watch_best(tab)
  expect position(tab) == "9 ANT"
}

test "my best opens its own exam, where going back to the start only rewinds it" {
  tab = open_slowly("/?exam=1")
  play(tab, slow_pass)
  tab.click("Sit it again")
  play(tab, ". 0")
  choose_exam(tab, 2)
  watch_best(tab)
  expect title(tab) == "Spelling" and tab.address() == "/?exam=1"
  tab.click(each("Sit it again", "Back to the start"))
  expect position(tab) == "0 ___" and lumps(tab) == ["T", "A", "N"] and warns_of_replacing(tab)

  // The key leaves the same paper set aside.
  player.start_key(tab)
  if each(true, false) { tab.reload() } else { tab.click("Back to my paper") }
  expect position(tab) == "2 T__"
}

test "a pass that's no quicker doesn't replace my best, and a clean sheet keeps it" {
  tab = open_slowly("/?exam=2")
  play(tab, bar)
  tab.click("Sit it again")
  play(tab, bat)
  tab.click("Clean sheet")
  tab.click("Cancel")
  expect position(tab) == "10 BAT"
  tab.click("Clean sheet")
  tab.click("Empty it")
  tab.reload()
  expect position(tab) == "0 ___" and lumps(tab) == []
  expect subject(tab, 2) == "2. Biology Passed in 10 ticks A+ Watch my best"
  watch_best(tab)
  expect position(tab) == "10 BAR"
}

test "of two tabs that pass as quickly, the first keeps its moves, and the other's card shows it" {
  set_time_limit(2m)
  (first, second) = (open_slowly("/?exam=2"), open_slowly("/?exam=2"))
  play(second, ". . . . 2 . . . 1")
  second.click("Exams")
  play(first, bar)
  expect second.texts(css(".subjects li"))[1] == "2. Biology Passed in 10 ticks A+ Watch my best"
  second.click("Close")
  play(second, "0")
  watch_best(second)
  expect position(second) == "10 BAR"
}

test "a grade from before moves were kept gets them when it's matched" {
  tab = open_blank_tab()
  tab.store(:local, "crawling-exam-report", `{"best":{"Spelling":9,"Dream 3":34}}`)
  player.visit_slowly(tab, "/?exam=1")
  tab.click("Exams")
  expect tab.texts(css("dialog li", showing: "Passed"))
    == ["1. Spelling Passed in 9 ticks A", "Dream 3 Passed in 34 ticks B"]
  tab.click("Close")
  play(tab, slow_pass)
  expect subject(tab, 1) == "1. Spelling Passed in 9 ticks A"
  tab.type("Tick", "8")
  play(tab, "1")
  watch_best(tab)
  expect position(tab) == "9 ANT"
}

test "a best pass that's damaged is dropped, and its grade and its paper stay" {
  tab = open_slowly("/?exam=1")
  play(tab, slow_pass)
  saved = tab.stored(:local, best_key) else ""
  for damaged in [
    saved[..30],
    saved.replace(`"sugar":1`, `"sugar":0`),
    saved.replace(`{"sugar":1}`, `"wait"`),
    // This passes, but takes a tick longer than the report card says.
    saved.replace(`{"sugar":1}`, `"wait",{"sugar":1}`).replace("14", "15"),
  ] {
    tab.store(:local, best_key, damaged)
    tab.reload()
    expect subject(tab, 1) == "1. Spelling Passed in 14 ticks B" and position(tab) == "14 ANT"
  }
}

test "a best pass whose grade was lost brings it back" {
  tab = open_slowly("/?exam=2")
  play(tab, bar)
  tab.click("Sit it again")
  play(tab, bat)
  tab.store(:local, "crawling-exam-report", "damaged")
  tab.reload()
  watch_best(tab)
  expect position(tab) == "10 BAR"
}

test "if the browser can't save, my best can still be watched" {
  tab = open_slowly("/?exam=2")
  tab.set_storage_full(true)
  play(tab, bar)
  watch_best(tab)
  expect position(tab) == "10 BAR"
}

test "a row with a grade, a paper in progress and a best pass fits a phone" {
  tab = open_slowly("/?exam=2")
  play(tab, bar)
  tab.click("Sit it again")
  play(tab, "0")
  expect subject(tab, 2) == "2. Biology Passed in 10 ticks In progress A+ Watch my best"
  tab.resize(each(320, 390), 664)
  tab.click("Exams")
  expect not tab.overflows_horizontally(css("html, dialog, dialog li, dialog button"))
  tab.click("Watch my best")
  expect warns_of_replacing(tab) and not tab.overflows_horizontally(css("html"))
}
