// What the browser keeps of the player's papers. In Spelling the ants are T, N and A, and in
// Biology they're B, A, T and R.
import test_tabs { BrowserTab, css, open_blank_tab, wait }
import ./player {
  choose_exam, lumps, notice, open_slowly, play, position, rewound, start_key, subject, title,
  watch_key,
}

with test_tabs

const spelling_key = "crawling-exam-paper/Spelling"
const cannot_save = "This browser can't save your paper, so a reload will lose it."

test "a paper keeps its tick and its rewound moves, through a reload and another exam" {
  tab = open_slowly("/?exam=4")
  play(tab, ". . . . 2 . 4")
  for _ in 0..2 { tab.click("Rewind") }
  tab.reload()
  expect position(tab) == "5 _E_ ___" and lumps(tab) == ["E", "N"]
  expect rewound(tab) == ["N"]
  tab.type("Tick", "7")
  expect position(tab) == "7 _EN ___"
  choose_exam(tab, 1)
  expect position(tab) == "0 ___" and lumps(tab) == []
  tab.back()
  expect title(tab) == "Arithmetic" and position(tab) == "7 _EN ___"
  tab.click("Exams")
  expect tab.texts(css("dialog li", showing: "In progress")) == ["4. Arithmetic 6 ants In progress"]
  tab.visit("/")
  expect title(tab) == "Arithmetic" and position(tab) == "7 _EN ___"
}

test "a paper that's passed or collected comes back with its verdict" {
  (moves, verdict) = each(
    (". . . 0 . 1 . 2", "A+. Flawless. I shall be checking your sleeves."),
    (". . . 0", "Pencils down. Hand it over."),
  )
  tab = open_slowly("/?exam=1")
  play(tab, moves)
  tab.type("Tick", "24")
  before = position(tab)
  tab.reload()
  expect position(tab) == before and tab.is_visible(verdict)
}

test "the running clock is saved as it goes, and the paper opens stopped, with no hint" {
  tab = open_slowly("/?exam=1")
  tab.click("Hint")
  tab.click("Run the clock")
  expect test_tabs.becomes_true(10s, () => tab.value("Tick") == "3")
  if each(true, false) {
    tab.reload()
  } else {
    choose_exam(tab, 2)
    tab.back()
  }

  wait(3s)
  expect position(tab) == "3 ___" and notice(tab) == "" and tab.is_visible("Run the clock")
}

test "nothing of the key's is saved, and a reload or another exam gives my paper back" {
  set_time_limit(2m)
  tab = open_slowly("/?exam=1")
  play(tab, ". . . 0 . . . 2")
  watch_key(tab)
  tab.click("Back to my paper")
  expect position(tab) == "8 A_T"
  watch_key(tab)
  tab.type("Tick", "4")
  play(tab, ". 1")
  if each(true, false) {
    tab.reload()
  } else {
    choose_exam(tab, 2)
    choose_exam(tab, 1)
  }

  expect position(tab) == "8 A_T" and tab.count(css(".set-aside")) == 0
  expect subject(tab, 1) == "1. Spelling 3 ants In progress"
  play(tab, ". . . . . 1")
  expect subject(tab, 1) == "1. Spelling Passed in 14 ticks B Watch my best"
  tab.visit("/")
  expect title(tab) == "Biology"
}

test "an address with no exam opens the paper that was last changed, only if that's in progress" {
  set_time_limit(2m)
  tab = open_slowly("/?exam=3")
  play(tab, "0")
  tab.visit("/?dream=2")
  play(tab, "0")

  // Opening a paper and watching its key aren't changes, but a rewind is.
  tab.visit("/?exam=3")
  start_key(tab)
  tab.click("Back to my paper")
  expect title(open_slowly("/")) == "Dream 2" and title(open_slowly("/?exam=99")) == "Dream 2"
  tab.click("Rewind")
  expect title(open_slowly("/")) == "Geography"

  // That takes the lump off the timeline. Dream 2 is still in progress, but wasn't changed last.
  play(tab, ".")
  expect title(open_slowly("/")) == "Spelling"
}

test "an address with no exam passes over a paper that's damaged" {
  tab = open_slowly("/?exam=3")
  play(tab, "0")
  tab.store(:local, each("crawling-exam-paper/Geography", "crawling-exam-last-changed"), "Dream 0")
  tab.visit("/")
  expect title(tab) == "Spelling"
}

test "a move before the key's first lump replaces my paper, as the page said that it would" {
  tab = open_slowly("/?exam=1")
  play(tab, ". . . 0 . . . 2")
  watch_key(tab)
  tab.click("Sit it yourself")
  if each(true, false) { tab.reload() }
  expect position(tab) == "0 ___" and lumps(tab) == ["T", "A"]
  watch_key(tab)
  tab.type("Tick", "2")
  expect player.warns_of_replacing(tab)
  play(tab, ".")
  tab.reload()
  expect position(tab) == "3 ___" and lumps(tab) == []
  expect subject(tab, 1) == "1. Spelling 3 ants"
}

test "tabs keep each other's papers, and one that's damaged is dropped alone" {
  set_time_limit(2m)
  (first, second) = (open_slowly("/?exam=1"), open_slowly("/?exam=2"))
  play(first, ". . . 0")
  play(second, ". . 3")
  play(first, ". 1")
  third = open_slowly("/?exam=1")
  expect position(third) == "6 _NT"
  choose_exam(third, 2)
  expect position(third) == "3 __R"

  saved = third.stored(:local, spelling_key) else ""
  for tab in [first, second, third] { tab.close() }
  later = open_blank_tab()
  later.store(:local, spelling_key, each(saved.replace(`"sugar":1`, `"sugar":0`), saved[..20]))
  later.visit("/?exam=1")
  expect position(later) == "0 ___" and lumps(later) == []
  choose_exam(later, 2)
  expect position(later) == "3 __R"
}

test "of two tabs with one exam, the last to make a move is kept, and neither desk changes" {
  set_time_limit(2m)
  (first, second) = (open_slowly("/?exam=1"), open_slowly("/?exam=1"))
  play(first, ". . . 0")
  play(second, ". 0")
  expect position(first) == "4 __T" and position(second) == "2 T__"

  // None of this changes the first tab's paper.
  first.press("q")
  play(first, "0")
  start_key(first)
  first.click("Back to my paper")
  expect position(first) == "4 __T" and position(open_slowly("/?exam=1")) == "2 T__"

  first.click("Rewind")
  expect position(first) == "3 ___" and position(open_slowly("/?exam=1")) == "2 T__"
  play(first, "0")
  expect position(second) == "2 T__" and position(open_slowly("/?exam=1")) == "4 __T"
}

// In Arithmetic the ants are U, S, E, M, N and T.
fn forgotten_tab() -> BrowserTab {
  first = open_slowly("/?exam=4")
  play(first, ".")
  second = open_slowly("/?exam=4")
  play(second, ". . . 2 . 4 . . . . 5 3 1")
  second.close()
  first
}

test "rewinding and running the clock in a forgotten tab leave my paper alone" {
  tab = forgotten_tab()
  expect position(tab) == "1 ___ ___"
  for label in ["Rewind", "Run the clock"] { tab.click(label) }
  expect test_tabs.becomes_true(10s, () => tab.value("Tick") == "3")
  tab.click("Stop the clock")
  tab.reload()
  expect position(tab) == "14 TEN S_M" and not player.warns_of_replacing(tab)
}

test "a forgotten tab warns that a move will replace my paper, and saves as usual after one" {
  set_time_limit(2m)
  tab = forgotten_tab()
  expect player.warns_of_replacing(tab)
  play(tab, ".")
  expect position(tab) == "2 ___ ___" and not player.warns_of_replacing(tab)
  tab.click("Rewind")
  tab.reload()
  expect position(tab) == "1 ___ ___" and lumps(tab) == []
  expect subject(tab, 4) == "4. Arithmetic 6 ants"
}

test "another tab's pass brings no warning, and a rewind here still leaves it alone" {
  first = player.open_on((1280, 800), "/?exam=1").tab
  play(first, ". 0")
  second = open_slowly("/?exam=1")
  second.click("Back to the start")
  play(second, ". . . 0 . 1 . 2")
  second.close()
  expect position(first) == "2 T__" and first.count(css("[role=alert]")) == 0
  first.click("Rewind")
  first.reload()
  expect position(first) == "8 ANT"
  expect first.is_visible("A+. Flawless. I shall be checking your sleeves.")
}

test "another tab's paper is warned of just once, on the key or off it, until a clean sheet" {
  set_time_limit(2m)
  first = player.open_on((1280, 800), "/?exam=1").tab
  play(first, ".")
  second = open_slowly("/?exam=1")
  play(second, ". . 0")
  second.close()
  watch_key(first)
  first.type("Tick", "2")
  at_stake = "A move here will replace your paper, which is in progress."
  expect first.count(css("p", text: at_stake)) == 1
  expect first.texts(css(".set-aside > *")) == [at_stake, "Back to my paper"]

  first.click("Back to my paper")
  expect position(first) == "1 ___" and first.texts(css(".warnings p")) == [at_stake]
  expect first.bounding_box(css(".warnings p")).overlaps(first.bounding_box(css("h1")))
  for label in ["Clean sheet", "Empty it"] { first.click(label) }
  expect not player.warns_of_replacing(first)
  first.reload()
  expect position(first) == "0 ___" and lumps(first) == []
}

test "a tab that heard nothing of the other's change leaves it alone too" {
  tab = open_slowly("/?exam=1")
  watch_key(tab)
  tab.type("Tick", "5")
  theirs = `{"moves":["wait",{"sugar":0}],"tick":2}`
  tab.store(:local, spelling_key, theirs, is_heard: false)
  match each("wait", "take back", "start over") {
    "wait" => play(tab, ".")
    "take back" => player.take_back(tab, 0)
    else => tab.click("Back to the start")
  }

  tab.type("Tick", "1")
  expect tab.stored(:local, spelling_key) == theirs and player.warns_of_replacing(tab)
}

test "a tab that was frozen warns as soon as it's shown" {
  tab = open_slowly("/?exam=1")
  tab.hide()
  tab.store(:local, spelling_key, `{"moves":["wait",{"sugar":0}],"tick":2}`, is_heard: false)
  tab.show()
  expect player.warns_of_replacing(tab) and position(tab) == "0 ___"
}

test "if the browser can't save, papers last as long as the page, and are saved once it can" {
  tab = open_slowly("/?exam=1")
  tab.set_storage_full(true)
  play(tab, ". . . 0")
  expect tab.is_visible(cannot_save)
  choose_exam(tab, 2)
  play(tab, ". . 3")
  tab.back()
  expect position(tab) == "4 __T"

  tab.set_storage_full(false)
  play(tab, ".")
  expect not tab.is_visible(cannot_save)
  tab.visit("/?exam=2")
  expect position(tab) == "3 __R"
}

test "a paper that couldn't be saved never takes the place of another tab's later one" {
  tab = open_slowly("/?exam=1")
  tab.set_storage_full(true)
  play(tab, ". . . 0")
  tab.set_storage_full(false)
  play(open_slowly("/?exam=1"), ". 0")
  choose_exam(tab, 2)
  if each(true, false) { play(tab, ".") }
  tab.back()
  expect position(tab) == "2 T__"
}

test "a saved pass that the report card missed is entered when its exam is opened" {
  tab = open_slowly("/?exam=1")
  play(tab, ". . . 0 . 1 . 2")
  tab.click("Sit it again")
  tab.store(:local, "crawling-exam-report", each(`{"best":{}}`, `{"best":{"Spelling":14}}`))
  tab.reload()
  expect position(tab) == "0 ___"
    and subject(tab, 1) == "1. Spelling Passed in 8 ticks A+ Watch my best"
}

// Players' browsers have these very keys and texts, so every later version has to read them.
test "all that an earlier version saved still opens" {
  tab = open_blank_tab()
  for (key, text) in [
    ("crawling-exam-report", `{"best":{"Spelling":14}}`),
    (
      "crawling-exam-best/Spelling",
      `{"moves":["wait","wait","wait",{"sugar":0},"wait","wait","wait",{"sugar":2},"wait","wait","wait","wait","wait",{"sugar":1}],"tick":14}`,
    ),
    (
      "crawling-exam-paper/Spelling",
      `{"moves":["wait","wait","wait",{"sugar":0},"wait",{"sugar":1}],"tick":5}`,
    ),
    ("crawling-exam-paper/Dream 2", `{"moves":[{"sugar":0}],"tick":1}`),
    ("crawling-exam-last-changed", "Dream 2"),
    ("crawling-exam-muted", "true"),
  ] {
    tab.store(:local, key, text)
  }

  tab.resize(1280, 800)
  player.visit_slowly(tab, "/")
  expect title(tab) == "Dream 2" and tab.value("Tick") == "1" and lumps(tab) == ["W"]
  expect tab.is_visible("Turn the sound on")
  tab.click("Exams")
  expect tab.texts(css("dialog li", showing: "In progress"))
    == ["1. Spelling Passed in 14 ticks In progress B Watch my best", "Dream 2 In progress"]
  tab.click("Close")
  choose_exam(tab, 1)
  expect position(tab) == "5 __T" and rewound(tab) == ["N"]
}
