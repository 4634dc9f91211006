import test_tabs { open_tab, wait }
import ../player { choose_exam, lumps, notice, open_slowly, play, position, subject }

with test_tabs

test "Clean sheet asks first, and empties only this paper" {
  tab = open_slowly("/?exam=1")
  play(tab, ". . . 0")
  choose_exam(tab, 2)
  play(tab, ". . 3")
  tab.click("Clean sheet")
  tab.click("Cancel")
  expect position(tab) == "3 __R"

  tab.click("Hint")
  tab.click("Run the clock")
  tab.click("Clean sheet")
  tab.click("Empty it")
  wait(2s)
  expect position(tab) == "0 ___" and lumps(tab) == [] and notice(tab) == ""
  tab.reload()
  expect position(tab) == "0 ___" and lumps(tab) == []
  choose_exam(tab, 1)
  expect position(tab) == "4 __T"
}

test "the browser's Back takes the question away, so that it can't empty another exam" {
  tab = open_tab("/?exam=1")
  play(tab, ". . . 0")
  choose_exam(tab, 2)
  tab.click("Clean sheet")
  tab.back()
  expect not tab.is_visible("Empty it") and position(tab) == "4 __T"
}

test "Clean sheet is offered at the verdict, but not while the paper is set aside" {
  tab = open_tab("/?exam=1")
  play(tab, ". . . 0 . 1 . 2")
  tab.click("Clean sheet")
  tab.click("Empty it")
  expect lumps(tab) == [] and subject(tab, 1).contains("Passed in 8 ticks")
  player.start_key(tab)
  expect not tab.is_visible("Clean sheet")
}
