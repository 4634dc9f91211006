// Double clicks and taps. In Spelling the ants are T, N and A.
import random
import test_tabs { BrowserTab, css, wait }
import ../player {
  Device, choose_exam, lumps, notice, open_on, open_slowly, play, position, rewound,
}

with test_tabs

fn each_gap() -> Duration { each(100ms, 200ms, 400ms) }

test "a double tap on Watch it plays the key, and keeps my paper" {
  phone = open_on((390, 844), "/?exam=6")
  tab = phone.tab
  play(tab, ". 0 . . 6 1 . . . . . . 4 3 2 7")
  tab.click("Answer key")
  phone.double_press("Watch it", each_gap())
  expect test_tabs.becomes_true(30s, () => tab.is_visible("That is my own answer key."))
  tab.click("Back to my paper")
  expect position(tab) == "16 _TAR MOON" and lumps(tab).size == 7
  tab.reload()
  expect position(tab) == "16 _TAR MOON" and lumps(tab).size == 7
}

test "a double click on Cancel keeps the rewound lumps" {
  laptop = open_on((1280, 800), "/?exam=7")
  tab = laptop.tab
  play(tab, ". . 5 . 4 3 . 2")
  for label in ["Back to the start", "Clean sheet"] { tab.click(label) }
  laptop.double_press("Cancel", each_gap())
  expect tab.value("Tick") == "0" and rewound(tab) == ["E", "O", "M", "R"]
}

test "a double click on the report card only opens that exam" {
  monitor = open_on((1920, 1000), "/?exam=1")
  tab = monitor.tab
  play(tab, ". . . 0 . 1")
  tab.click("Back to the start")
  choose_exam(tab, 2)
  tab.click("Exams")
  monitor.double_press(css(".subjects li:first-child > button"), each_gap())
  expect position(tab) == "0 ___" and rewound(tab) == ["T", "N"]
}

test "a double tap on Take it back stays at its tick" {
  phone = open_on((390, 844), "/?exam=1")
  tab = phone.tab
  play(tab, ". . . 0 . 1 . 2")
  player.watch_best(tab)
  tab.type("Tick", "7")
  play(tab, "0")
  phone.double_press("Take it back", each_gap())
  expect position(tab) == "7 _N_" and lumps(tab) == ["N", "A"] and rewound(tab) == ["A"]
  expect notice(tab) == "T is free again. No other lump has moved."
  tab.reload()
  expect position(tab) == "7 _N_" and rewound(tab) == ["A"]
}

test "quick presses on one control all count" {
  device = open_on(each((1280, 800), (390, 844)), "/?exam=1")
  spot = device.middle_of("Wait a tick")
  for _ in 0..3 {
    device.press_at(spot)
    wait(100ms)
  }

  expect position(device.tab) == "3 ___"
  device.double_press(css(".roster li:first-child button"), each_gap())
  expect position(device.tab) == "4 __T" and device.tab.is_visible("Take it back")
}

test "a double click on Run the clock runs it for a tick, and stops it" {
  laptop = open_on((1280, 800), "/?exam=1")
  play(laptop.tab, ". . .")
  laptop.double_press("Run the clock", 200ms)
  wait(3s)
  expect position(laptop.tab) == "4 ___" and laptop.tab.is_visible("Run the clock")
}

// What the player could notice of a press, now or after a reload.
fn all_about(tab: BrowserTab) -> (Text, Bool, List<Text?>) {
  saved = tab.stored_keys(:local).sorted().map(key => tab.stored(:local, key))
  (tab.screen(), tab.count(css("#timeline:focus")) > 0, saved)
}

// Two players do the same in their own browsers, except that one of them presses twice.
data Twins { steady: Device, hasty: Device }

fn Twins.prepare(self, steps: fn(BrowserTab)) {
  for device in [@steady, @hasty] { steps(device.tab) }
}

// The second press is a few pixels from the first, as a real one is.
fn Twins.press(self, target: Str, edit dice: random.Rng) {
  wait(1s)
  _ = @steady.middle_of(target)
  (middle, y) = @hasty.middle_of(target)
  x = middle + @hasty.tab.bounding_box(target).width * (dice.float() - 0.5) * 0.6
  for device in [@steady, @hasty] { device.press_at((x, y)) }
  wait(Duration.from_ms(50 + dice.below(440)))
  @hasty.press_at((x + F64(dice.below(7) - 3), y + F64(dice.below(7) - 3)))
  expect all_about(@hasty.tab) == all_about(@steady.tab)
}

test "on every control that makes way for something else, two presses do just what one does" {
  set_time_limit(3m)
  size = each((320, 568), (390, 664), (390, 844), (932, 430), (1280, 800))
  var dice = random.new(size.0 + size.1)
  twins = Twins { steady: open_on(size, "/?exam=1"), hasty: open_on(size, "/?exam=1", "other") }
  twins.prepare(tab => play(tab, ". . . 0 . 1 ."))
  for target in [css(".roster li:last-child button"), "Sit it again", "Exams", "Watch my best"] {
    twins.press(target, edit dice)
  }

  twins.prepare(tab => {
    tab.type("Tick", "7")
    play(tab, "0")
  })

  for target in ["Take it back", "Answer key", "Watch it", "Back to my paper", "Answer key"] {
    twins.press(target, edit dice)
  }

  twins.press("Watch it", edit dice)
  twins.prepare(tab => tab.type("Tick", "8"))
  for target in ["Sit it yourself", "Clean sheet", "Cancel", "Clean sheet", "Empty it", "Words"] {
    twins.press(target, edit dice)
  }

  for target in ["Close", "Exams", "Watch my best"] { twins.press(target, edit dice) }
  twins.prepare(tab => tab.type("Tick", "8"))
  for target in ["Next exam", "Exams", css(".subjects li:nth-child(6) > button")] {
    twins.press(target, edit dice)
  }
}

// After a drag the ants hurry to catch up, so the others pass through the square where T was.
test "a double press on an ant never pins another that has walked under the pointer" {
  device = open_on(each((1280, 800), (390, 844)), "/?exam=1")
  tab = device.tab
  tab.set_frame_rate(20)
  (x, y) = player.spelling_point(tab, 1, 3)
  for tick in [2, 5] {
    for gap in [100ms, 200ms, 450ms] {
      wait(2s)
      tab.type("Tick", "{tick}")
      page = tab.bounding_box(player.canvas)
      device.press_at((page.x + x, page.y + y))
      wait(gap)
      device.press_at((page.x + x, page.y + y))
      expect lumps(tab) == ["T"] and tab.value("Tick") == "{tick + 1}"
      for label in ["Clean sheet", "Empty it"] { tab.click(label) }
    }
  }
}

test "a press counts at once on another spot, and after half a second on the same one" {
  device = open_on(each((1280, 800), (390, 844)), "/?exam=1")
  tab = device.tab
  play(tab, ". . .")
  (rewind, forward) = (tab.bounding_box("Rewind"), tab.bounding_box("Wait a tick"))
  wait(1s)
  device.press_at((forward.x + 10.0, forward.y + 20.0))
  device.press_at((rewind.x + rewind.width - 10.0, rewind.y + 20.0))
  expect position(tab) == "3 ___"

  // The first of these closes the handout, by a press outside it.
  timeline = tab.bounding_box("Tick")
  tab.click("Words")
  wait(1s)
  spot = (timeline.x + timeline.width - 9.0, timeline.y + timeline.height - 5.0)
  for (gap, tick) in [(0ms, "3"), (400ms, "3"), (150ms, "24")] {
    wait(gap)
    device.press_at(spot)
    expect tab.count(css("dialog")) == 0 and tab.value("Tick") == tick
  }
}

test "the last lump can be dropped again at once, after rewinding it by a key" {
  tab = open_slowly("/?exam=1")
  play(tab, ". . . 0 . 1 . 2")
  tab.press("left")
  play(tab, "2")
  expect position(tab) == "8 ANT"
}
