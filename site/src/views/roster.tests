import test_tabs { css, open_tab, wait }
import ../player { answers, canvas, notice, open_slowly, play, spelling_point, time_left }

with test_tabs

test "the roster lists the ants in order, and says where each one is" {
  tab = open_tab("/")
  play(tab, ". . . 0 .")
  labels = [1, 2, 3].map(number => tab.name_of(css(".roster li:nth-child({number}) button")))
  expect labels == [
    "Sugar for ant 1: T is pinned in box 3 of line 1",
    "Sugar for ant 2: N is marching in box 2 of line 1",
    "Sugar for ant 3: A is marching outside the boxes",
  ]
}

test "the last ant to be pinned isn't still picked out when the exam is sat again" {
  tab = open_tab("/")
  play(tab, ". . . 0 . 1 . 2")
  tab.click("Back to the start")
  expect tab.texts(css(".studied")) == []
  tab.hover(css(".roster li:nth-child(2) button"))
  expect tab.texts(css(".studied")) == ["N"]
}

test "after any verdict, an ant is picked out only by pointing at it again" {
  tab = open_slowly("/")
  play(tab, ". . . 0 . 1 .")
  last_ant = css(".roster li:nth-child(3) button")
  if each(true, false) { tab.hover(last_ant) } else { tab.focus(last_ant) }
  expect tab.texts(css(".studied")) == ["A"]

  // The page either passes or is collected.
  if each(true, false) {
    tab.press("a")
  } else {
    for _ in 7..24 { tab.press("right") }
  }

  wait(1s)
  tab.click(each("Rewind", "Sit it again"))
  expect tab.count(css(".roster")) == 1 and tab.count(css(".studied:not(:hover)")) == 0
}

test "a hint marks its box, follows the clock, and goes once the sugar is dropped" {
  tab = open_tab("/")
  tab.click("Hint")
  wait(1s)
  expect notice(tab)
    == "Your neighbor whispers: “Wait 3 ticks, then pin T (ant 1) in box 3 of line 1.”"
  (x, y) = spelling_point(tab, 4, 3)
  expect tab.color_at(canvas, x - 28.0, y).g == 0xf2

  play(tab, ". . . .")
  expect notice(tab) == "Your neighbor whispers: “I'd rewind 1 tick.”"
  tab.click("Rewind")
  expect notice(tab) == "Your neighbor whispers: “Now! Pin T (ant 1) in box 3 of line 1.”"
  play(tab, "0 .")
  expect notice(tab) == ""
}

test "there's a hint for a page that has been collected" {
  tab = open_tab("/")
  play(tab, ". . . 0 . . . 2")
  tab.type("Tick", "24")
  tab.click("Hint")
  expect notice(tab) == "Your neighbor whispers: “I'd rewind 16 ticks.”"
}

test "declining the answer key leaves the page alone" {
  tab = open_tab("/")
  play(tab, ". 0")
  tab.click("Answer key")
  tab.click("Cancel")
  wait(2s)
  expect answers(tab) == ["T__"] and time_left(tab) == "22 ticks left"
}

test "the answer key plays itself, and earns no grade even if the player finishes it" {
  tab = open_slowly("/", frames_a_second: 10)
  play(tab, ". 0")
  tab.click("Answer key")
  tab.click("Watch it")
  wait(7s)
  expect answers(tab) == ["ANT"] and tab.is_visible("That is my own answer key.")
  tab.click("Rewind")
  play(tab, "2")
  expect tab.is_visible("That is my own answer key.")
  expect tab.stored(:local, "crawling-exam-report") is none

  tab.click("Sit it yourself")
  expect player.lumps(tab) == ["T"] and time_left(tab) == "24 ticks left"
  play(tab, ". . . 0 . 1 . 2")
  expect tab.stored(:local, "crawling-exam-report") is not none
}

test "a hint doesn't carry over to another exam" {
  tab = open_tab("/")
  tab.click("Hint")
  tab.click("Exams")
  tab.click(css(".subjects li:nth-child(2) button"))
  play(tab, ".")
  expect notice(tab) == ""
}
