import test_tabs { css, open_tab, wait }
import ../player { time_left }

with test_tabs

test "the word list has what this page's letters can spell, and looks up any word" {
  tab = open_tab("/?exam=2")
  tab.click("Words")
  expect tab.texts(css(".words")) == ["ART BAR BAT BRA RAT TAB TAR"]
  tab.type(css("dialog input"), " zebra")
  expect tab.is_visible("ZEBRA is on the list.")
  tab.type(css("dialog input"), "tra")
  expect tab.is_visible("TRA isn't on the list.")
}

test "opening a handout stops the clock, and its keys don't reach the exam" {
  tab = open_tab("/")
  tab.click("Run the clock")
  tab.click("How to play")
  for key in ["right", "t"] { tab.press(key) }
  wait(2s)
  tab.press("escape")
  expect time_left(tab) == "23 ticks left"
  tab.press("right")
  expect time_left(tab) == "22 ticks left"
}

test "the sound stays off after a reload" {
  tab = open_tab("/")
  tab.click("Turn the sound off")
  tab.reload()
  expect tab.is_visible("Turn the sound on")
}

test "How to play explains the buttons that keep and empty a paper" {
  tab = open_tab("/")
  tab.click("How to play")
  for button in ["Clean sheet", "Watch my best", "Back to my paper"] {
    expect tab.has_text(css("dialog"), button)
  }
}

test "How to play explains taking a lump back" {
  tab = open_tab("/")
  tab.click("How to play")
  expect tab.has_text(css("dialog"), "Take it back")
}
