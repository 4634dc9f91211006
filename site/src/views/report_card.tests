import test_tabs { css, open_tab, wait }
import ../exams/dreams
import ../exams/syllabus
import ../player { answers, open_slowly, play, play_key, slow_pass, subject, time_left, title }

with test_tabs

const quick_pass = ". . . 0 . 1 . 2"

test "the report card keeps the best pass, through a reload" {
  tab = open_tab("/")
  expect subject(tab, 1) == "1. Spelling 3 ants"
  play(tab, slow_pass)
  expect subject(tab, 1) == "1. Spelling Passed in 14 ticks B Watch my best"
  for moves in [quick_pass, slow_pass] {
    tab.click("Sit it again")
    play(tab, moves)
  }

  expect title(tab) == "Spelling"
  tab.reload()
  expect subject(tab, 1) == "1. Spelling Passed in 8 ticks A+ Watch my best"
    and title(tab) == "Biology"
}

test "tabs that pass at the same time keep each other's results, and the quicker of two" {
  set_time_limit(2m)
  (quick, slow, other) = (open_tab("/?exam=1"), open_tab("/?exam=1"), open_tab("/?exam=2"))
  play(quick, ". . . 0 . 1 .")
  play(slow, ". . . 0 . . . 2")
  play(other, ". . . . 2 . . . 1")
  play(quick, "2")
  play(other, "0")
  play(slow, "1")
  expect [quick, slow, other].all(tab => tab.is_visible("Next exam"))
  expect slow.stored(:local, "crawling-exam-report") == `{"best":{"Spelling":8,"Biology":10}}`
}

test "choosing an exam stops the clock, and Back returns to the one before, as it was left" {
  tab = open_tab("/")
  play(tab, ". 0")
  tab.click("Run the clock")
  tab.click("Exams")
  tab.click(css(".subjects li:nth-child(4) button"))
  wait(2s)
  expect title(tab) == "Arithmetic" and answers(tab) == ["___", "___"]
  expect time_left(tab) == "34 ticks left" and tab.address() == "/?exam=4"
  tab.back()
  expect title(tab) == "Spelling" and time_left(tab) == "21 ticks left" and answers(tab) == ["T__"]
}

test "choosing the exam that's on the desk leaves it as it is" {
  tab = open_tab("/")
  play(tab, ". 0")
  tab.click("Exams")
  tab.click(css(".subjects li:nth-child(1) button"))
  expect answers(tab) == ["T__"]
}

test "an address that names no exam opens the first" {
  query = each("exam=0", "exam=13", "exam=x", "exam=", "dream=-1", "dream=1000000")
  expect title(open_tab("/?{query}")) == "Spelling"
}

test "every exam can be passed in turn" {
  set_time_limit(5m)
  tab = open_slowly("/")
  for exam in syllabus.exams {
    expect title(tab) == exam.puzzle.title
    play_key(tab, exam)
    expect answers(tab) == exam.puzzle.lines.map(line => line.answer)
    if title(tab) != "Philosophy" { tab.click("Next exam") }
  }

  expect tab.has_text(css(".verdict"), "The alarm rings")
  tab.click("Exams")
  expect tab.texts(css(".tally")) == ["12 of 12 passed. Sit them in any order."]
}

test "a listed word that the teacher didn't have in mind passes too" {
  tab = open_tab("/?exam=2")
  play(tab, ". . 3 . . . . . 1 0")
  expect answers(tab) == ["BAR"] and tab.texts(css(".mark")) == ["Well, it's a word."]
  expect tab.is_visible("Next exam")
}

test "a dream can be opened by its address, and passing it leads to the next" {
  tab = open_tab("/?dream=1")
  expect title(tab) == "Dream 1"
  play_key(tab, dreams.dream(1))
  tab.click("Dream on")
  expect title(tab) == "Dream 2"

  tab.visit("/")
  tab.click("Exams")
  expect tab.texts(css(".tally")) == ["0 of 12 passed. Sit them in any order."]
  tab.click(css(".recurring"))
  expect tab.address() == "/?dream=2"
}

test "a dream that falls back on History says that nothing has changed" {
  number = each(88_972, 390_037, 522_806, 784_139)
  tab = open_tab("/?dream={number}")
  expect title(tab) == "Dream {number}" and time_left(tab) == "48 ticks left"
  expect tab.texts(css(".questions li p"))
    == ["What a monarch loses, just before the head", "A castle's wettest defense"]
  expect tab.texts(css(".advice"))
    == ["You have been in this room before, and nothing has changed."]

  tab.visit("/?dream=1")
  expect tab.texts(css(".advice"))
    == ["You have been in this room before, but the questions have changed."]
}
