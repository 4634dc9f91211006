// Taking back one lump. In Spelling the ants are T, N and A, in Biology they're B, A, T and R, and
// in Arithmetic they're U, S, E, M, N and T.
import test_tabs { css, wait }
import ./player {
  click_square, lumps, notice, open_slowly, play, position, rewound, slow_pass, subject, take_back,
}

with test_tabs

const offer = "Take it back"

test "the later lumps stay, and the exam can still earn an A+" {
  tab = open_slowly("/?exam=4")
  play(tab, ". . 3 . 2 . 4")
  expect position(tab) == "7 _EN M__"
  take_back(tab, 3)
  expect position(tab) == "7 _EN ___" and lumps(tab) == ["E", "N"] and not tab.is_visible(offer)
  expect notice(tab) == "M is free again. No other lump has moved."
  play(tab, ". . . . 5 3 1 0")
  expect subject(tab, 4) == "4. Arithmetic Passed in 15 ticks A+ Watch my best"
}

test "a later lump may land on another square" {
  tab = open_slowly("/?exam=1")
  play(tab, ". 0 . . . 1")
  expect position(tab) == "6 T__" and notice(tab) == "N is pinned outside the boxes."
  click_square(tab, 2, 3)
  tab.click(offer)
  expect position(tab) == "6 _N_"
  expect notice(tab) == "T is free again. The lump of N now lands elsewhere."
}

test "rewound lumps stay too, and are saved" {
  tab = open_slowly("/?exam=4")
  play(tab, ". . . . 2 . 4 . . . . 5 3 1")
  tab.type("Tick", "8")
  take_back(tab, 4)
  expect position(tab) == "8 _E_ ___"
  expect lumps(tab) == ["E", "T", "M", "S"] and rewound(tab) == ["T", "M", "S"]
  expect notice(tab) == "N is free again. The lump of M now lands elsewhere."
  tab.reload()
  tab.type("Tick", "14")
  expect position(tab) == "14 TE_ S__"
}

test "a double click only pins and offers, and a paper with no lump left isn't in progress" {
  tab = open_slowly("/?exam=1")
  play(tab, ". . .")
  tab.double_click(css(".roster li:nth-child(1) button"))
  expect position(tab) == "4 __T" and tab.is_visible(offer)
  play(tab, ".")
  expect not tab.is_visible(offer)
  take_back(tab, 0)
  expect position(tab) == "5 ___" and lumps(tab) == []
  expect subject(tab, 1) == "1. Spelling 3 ants"
}

test "taking a lump back from my best makes it my paper, and keeps the best pass" {
  tab = open_slowly("/?exam=1")
  play(tab, slow_pass)
  player.watch_best(tab)
  tab.type("Tick", "13")
  take_back(tab, 2)
  expect not tab.is_visible("Back to my paper")
  tab.reload()
  expect position(tab) == "13 __T" and lumps(tab) == ["T", "N"] and rewound(tab) == ["N"]
  expect subject(tab, 1) == "1. Spelling Passed in 14 ticks In progress B Watch my best"
  player.watch_best(tab)
  expect position(tab) == "14 ANT"
}

test "a page that's collected or passed makes no offer until it's rewound" {
  tab = open_slowly("/?exam=1")
  play(tab, each(". . . 0", ". . . 0 . 1 . 2"))
  tab.type("Tick", "24")
  wait(5s)
  click_square(tab, 4, 3)
  expect not tab.is_visible(offer) and notice(tab) == "Pencils are down. Rewind to change anything."
  tab.click("Rewind")
  click_square(tab, 4, 3)
  expect tab.is_visible(offer)
}

test "the offer goes with a move, a rewind, a hint, the clock or another page" {
  tab = open_slowly("/?exam=1")
  play(tab, ". 0 . .")
  for control in ["Rewind", "Hint", "Run the clock", "Wait a tick"] {
    play(tab, "0")
    expect tab.is_visible(offer)
    tab.click(control)
    expect not tab.is_visible(offer)
  }

  play(tab, "0 1")
  expect not tab.is_visible(offer)
  play(tab, "0")
  player.choose_exam(tab, 2)
  expect not tab.is_visible(offer)
}

test "the offer is for the ant that was chosen last, and taking it leaves no clock or hint" {
  tab = open_slowly("/?exam=1")
  play(tab, ". 0 1")
  tab.click("Hint")
  tab.click("Run the clock")
  play(tab, "0")
  take_back(tab, 1)
  wait(3s)
  expect position(tab) == "4 T__" and lumps(tab) == ["T"]
  play(tab, ".")
  expect notice(tab) == ""
}

// T is a wall that keeps R from the last box.
test "if the lumps that are left spell a pass, it's graded and kept, wherever I am" {
  (tick, shown) = each((12, "12 BA_"), (17, "17 BAR"), (20, "17 BAR"))
  tab = open_slowly("/?exam=2")
  play(tab, "2 . . . . . . . 1 0 . . . . . . 3")
  tab.type("Tick", "{tick}")
  take_back(tab, 2)
  expect position(tab) == shown and tab.is_visible("Next exam") == (tick >= 17)
  expect notice(tab).ends_with("The page passes at tick 17.")
  expect subject(tab, 2) == "2. Biology Passed in 17 ticks B Watch my best"
}
