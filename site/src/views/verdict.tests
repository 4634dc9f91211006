import test_tabs { BrowserTab, css, open_tab, wait }
import ../player { answers, canvas, notice, play, slow_pass, time_left, verdict }

with test_tabs

fn details(tab: BrowserTab) -> List<Text> { tab.texts(css(".verdict p")) }

test "the key's pace earns an A+, and dawdling earns less" {
  tab = open_tab("/")
  play(tab, ". . . 0 . 1 . 2")
  expect verdict(tab) == "A+. Flawless. I shall be checking your sleeves."
  expect details(tab) == ["You passed in 8 ticks, and the answer key takes 8."]

  tab.click("Sit it again")
  expect not tab.is_visible(css(".verdict")) and time_left(tab) == "24 ticks left"

  // N is hemmed in between A and T, so it can be pinned at any time.
  play(tab, slow_pass)
  expect verdict(tab) == "B. Adequate. The ants did most of the work."
  expect details(tab) == ["You passed in 14 ticks, and the answer key takes 8."]
}

test "sugar on the very last tick still passes" {
  tab = open_tab("/")
  play(tab, ". . . 0 . . . 2")
  tab.type("Tick", "23")
  play(tab, "1")
  expect verdict(tab) == "C. A pass, by the width of a feeler."
}

test "nothing can be pinned on a collected page, until it's rewound" {
  tab = open_tab("/")
  play(tab, ". . . 0 . . . 2")
  tab.type("Tick", "24")
  expect verdict(tab) == "Pencils down. Hand it over."
  player.click_square(tab, 3, 3)
  expect notice(tab) == "Pencils are down. Rewind to change anything." and answers(tab) == ["A_T"]
  tab.click("Rewind")
  expect not tab.is_visible(css(".verdict"))
  player.click_square(tab, 3, 3)
  expect answers(tab) == ["ANT"]
}

test "the teacher's shadow creeps over the page" {
  tab = open_tab("/")
  wait(1s)
  early = tab.color_at(canvas, 380.0, 560.0)
  tab.type("Tick", "22")
  wait(2s)
  expect tab.color_at(canvas, 380.0, 560.0).r < early.r - 20
}

test "after the last exam, Next exam opens the first that was skipped" {
  tab = player.open_on((1280, 800), "/?exam=12").tab
  play(tab, ". . . 10 . . 5 9 . . 8 7 4 . . . 0 . . . 12 1 2 . 3 6")
  expect verdict(tab) == "A+. Flawless. I shall be checking your sleeves."
  tab.click("Next exam")
  expect player.title(tab) == "Spelling" and tab.address() == "/?exam=1"
}
