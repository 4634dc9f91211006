import test_tabs { BrowserTab, css, open_blank_tab, wait }
import ../player { open_slowly, play, play_key, position, title, watch_best }
import ../rules/grade { grade }

with test_tabs

fn rows(tab: BrowserTab) -> List<Text> { tab.texts(css(".dreams li")) }

fn listed(tab: BrowserTab) -> List<Text> {
  tab.click("Exams")
  wait(1s)
  found = rows(tab)
  tab.click("Close")
  found
}

test "the report card lists the dreams in progress by number, and still offers the first" {
  tab = open_slowly("/?dream=10")
  expect listed(tab) == []
  play(tab, "0")
  tab.visit("/?dream=5")
  play(tab, ". . .")
  tab.visit("/?dream=2")
  play(tab, "0")
  tab.click("Exams")
  expect rows(tab) == ["Dream 2 In progress", "Dream 10 In progress"]
  expect tab.texts(css(".recurring b")) == ["Dream 1"]
  tab.click(css(".dreams li:nth-child(2) button"))
  expect title(tab) == "Dream 10" and tab.value("Tick") == "1"
  tab.visit("/?dream=5")
  expect tab.value("Tick") == "3"
}

test "a dream's row follows its pass, its paper and a clean sheet" {
  tab = open_slowly("/?dream=2")
  play_key(tab, dreams.dream(2))
  passed = position(tab)
  expect listed(tab) == ["Dream 2 Passed in 12 ticks A+ Watch my best"]
  tab.click("Sit it again")
  play(tab, "0 1")
  expect listed(tab) == ["Dream 2 Passed in 12 ticks In progress A+ Watch my best"]
  tab.click("Clean sheet")
  tab.click("Empty it")
  tab.visit("/?exam=1")
  expect listed(tab) == ["Dream 2 Passed in 12 ticks A+ Watch my best"]
  watch_best(tab)
  expect title(tab) == "Dream 2" and position(tab) == passed
}

test "a dream's damaged paper or best pass leaves its row, and a damaged note is made again" {
  (key, row) = each(
    ("paper", "Dream 2 Passed in 12 ticks A+ Watch my best"),
    ("best", "Dream 2 Passed in 12 ticks In progress A+"),
    ("standing", "Dream 2 Passed in 12 ticks In progress A+ Watch my best"),
  )
  tab = open_slowly("/?dream=2")
  play_key(tab, dreams.dream(2))
  tab.click("Sit it again")
  play(tab, "0 1")
  tab.visit("/?exam=1")
  tab.store(:local, "crawling-exam-{key}/Dream 2", `{"moves":[{"sugar":0},{"sugar":0}],"tick":2}`)
  expect listed(tab) == [row]
}

test "200 dreams with old grades are listed at once, and are only made the first time" {
  set_time_limit(3m)
  numbers = List.filled_by(200, index => index + 1)
  best = numbers.reversed().map(number => "\"Dream {number}\":28").join(",")
  tab = open_blank_tab()
  tab.store(:local, "crawling-exam-report", `{"best":{` + best + "}}")
  player.visit_slowly(tab, "/?exam=1")
  tab.resize(320, 568)
  tab.click("Exams")
  expect rows(tab).size == 200 and rows(tab).last() == "Dream 200 Passed in 28 ticks"
  expect tab.texts(css(".recurring b")) == ["Dream 201"]

  graded = numbers.map(
    number => "Dream {number} Passed in 28 ticks {grade(dreams.dream(number), 28).letter}"
  )
  wait(1s)
  expect rows(tab) == graded and not tab.overflows_horizontally(css("html, dialog, dialog li"))
  tab.reload()
  tab.click("Exams")
  expect rows(tab) == graded
}

test "a dream that's been played is listed without being made again" {
  tab = open_slowly("/")
  for number in 1..=3 {
    tab.visit("/?dream={number}")
    play(tab, "0")
  }

  tab.visit("/?exam=1")
  tab.click("Exams")
  expect rows(tab) == ["Dream 1 In progress", "Dream 2 In progress", "Dream 3 In progress"]
}
