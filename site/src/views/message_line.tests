// What the page says when it's asked for something.
import test_tabs { BoundingBox, css, role, wait }
import ../player {
  Device, canvas, each_size, lumps, notice, open_on, open_slowly, play, position, slow_pass,
}

with test_tabs

test "in a short window, a hint to rewind comes into view" {
  (size, exam, moves) = each(((1280, 595), 12, "0 2"), ((932, 430), 1, "0 1"))
  device = open_on(size, "/?exam={exam}")
  play(device.tab, moves)
  device.scroll_by(-2000.0)
  device.tab.click("Hint")
  wait(1s)
  expect notice(device.tab) == "Your neighbor whispers: “I'd rewind 2 ticks.”"
  expect device.is_on_screen(device.tab.bounding_box(role(:status)))
}

// Whichever end of the page the player asks from, they can read the answer within a second.
fn expect_answer(device: Device, end: F64, words: Str, ask: fn()) {
  device.scroll_by(end)
  ask()
  wait(1s)
  line = device.tab.bounding_box(role(:status))
  expect notice(device.tab).contains(words) and device.is_on_screen(line)
  inside = BoundingBox { ..line, y: line.y + 0.5, height: line.height - 1.0 }
  covers = device.tab.bounding_boxes(css(".warnings p, .set-aside, .verdict, .roster"))
  expect not covers.any(cover => cover.overlaps(inside))
}

// In Biology the ants are B, A, T and R, and T is a wall that keeps R from the last box.
test "every answer that's only in words comes into view, uncovered" {
  set_time_limit(2m)
  (device, end) = (open_on(each_size(), "/?exam=2"), each(-2000.0, 2000.0))
  tab = device.tab
  tab.set_storage_full(true)
  expect_answer(device, end, "then pin", () => tab.click("Hint"))
  expect_answer(device, end, "No free Q", () => tab.press("q"))
  play(tab, "2 . . . . . . . 1 0 . . . . . . 3")
  tab.type("Tick", tab.attribute("Tick", "max") else "")
  expect_answer(device, end, "I'd rewind", () => tab.click("Hint"))
  tab.type("Tick", "20")
  expect_answer(device, end, "has its sugar already", () => play(tab, "2"))
  expect_answer(device, end, "passes at tick 17", () => tab.click("Take it back"))

  player.watch_best(tab)
  tab.type("Tick", "12")
  expect_answer(device, end, "whispers", () => tab.click("Hint"))
  expect_answer(device, end, "has its sugar already", () => play(tab, "0"))
  expect_answer(device, end, "B is free again", () => tab.click("Take it back"))
}

test "waiting, dropping sugar and rewinding scroll nothing, even just after asking for a hint" {
  device = open_on(each((320, 568), (932, 430)), "/?exam=1")
  tab = device.tab
  play(tab, ". . .")
  for keys in ["right left", "left right", "t"] {
    tab.click("Hint")
    if keys != "right left" { wait(1s) }
    device.scroll_by(-2000.0)
    for key in keys.words() {
      tab.press(key)
      wait(1s)
      expect tab.bounding_box(css("html")).y == 0.0
    }
  }

  expect notice(tab) == "T is pinned in box 3 of line 1."
  expect not device.is_on_screen(tab.bounding_box(role(:status)))
}

test "the page doesn't scroll under a finger that's down" {
  phone = open_on((932, 430), "/?exam=1")
  tab = phone.tab
  tab.tap("Hint")
  before = tab.bounding_box(canvas)
  tab.finger_down(canvas, 10.0, 200.0)
  wait(1s)
  expect tab.bounding_box(canvas) == before
  tab.finger_up()
  wait(1s)
  expect tab.bounding_box(canvas) != before
  expect phone.is_on_screen(tab.bounding_box(role(:status)))
}

test "a hint takes the line from my best, and a refusal takes it from the hint until I play on" {
  set_time_limit(2m)
  tab = open_on((1280, 800), "/?exam=1").tab
  play(tab, slow_pass)
  player.watch_best(tab)
  tab.type("Tick", "8")
  expect notice(tab) == "This is your best pass. You can rewind, and carry on differently."
  tab.click("Hint")
  expect notice(tab) == "Your neighbor whispers: “Now! Pin N (ant 2) in box 2 of line 1.”"
  tab.press("q")
  expect notice(tab) == "No free Q is standing in a box."
  tab.click("Rewind")
  expect notice(tab) == "Your neighbor whispers: “Now! Pin A (ant 3) in box 1 of line 1.”"
}

test "on a collected page, a click is answered and a typed letter only empties the line" {
  tab = open_on((1280, 800), "/?exam=1").tab
  play(tab, ". . . 0")
  tab.type("Tick", "24")
  tab.press("n")
  expect notice(tab) == ""
  wait(5s)
  player.click_square(tab, 4, 3)
  expect notice(tab) == "Pencils are down. Rewind to change anything."
  tab.press("n")
  expect notice(tab) == ""
}

test "a lump can be taken back with the keyboard alone, and Enter twice is harmless" {
  tab = open_slowly("/?exam=1")
  for key in "right t right right".words() { tab.press(key) }
  tab.focus(css(".roster li:nth-child(1) button"))
  for key in ["enter", "enter", "tab"] { tab.press(key) }
  expect position(tab) == "4 T__" and tab.is_focused("Take it back")
  tab.press(each("enter", "space"))
  expect position(tab) == "4 ___" and tab.is_focused(role(:status))
  tab.press("right")
  expect position(tab) == "5 ___"
}

test "on a small screen, a double tap moves nothing, and then the offer comes into view" {
  phone = open_on(each((320, 568), (390, 664), (932, 430)), "/?exam=1")
  tab = phone.tab
  play(tab, ". 0 . . . 1 . . . 2")
  wait(3s)
  phone.scroll_by(-2000.0)
  roster = tab.bounding_box(css(".roster"))
  (x, y) = player.spelling_point(tab, 2, 3)
  for _ in 0..2 {
    tab.finger_down(canvas, x, y)
    tab.finger_up()
    wait(200ms)
    expect tab.bounding_box(css(".roster")) == roster
    expect not phone.is_on_screen(tab.bounding_box(role(:status)))
  }

  wait(1s)
  expect lumps(tab) == ["T", "N", "A"] and phone.is_on_screen(tab.bounding_box(role(:status)))
  tab.tap("Take it back")
  expect notice(tab) == "T is free again. The lumps of N and A now land elsewhere."
  expect phone.is_on_screen(tab.bounding_box(role(:status)))
  expect not tab.overflows_horizontally(css("html"))
}
