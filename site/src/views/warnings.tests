import test_tabs { css, role, wait }
import ../player { Device, each_size, notice, open_on, play, start_key }

with test_tabs

// Just these warnings are up, and each is wholly on the screen and clear of the others, however the
// page is scrolled. Any alert counts, so this takes in Stet's own notices too.
fn expect_readable(device: Device, warnings: [Str]) {
  tab = device.tab
  alerts = css("[role=alert]:not(.verdict)")
  for words in warnings { expect tab.count(css("p[role=alert]", showing: words)) == 1 }
  for pixels in [-2000.0, 100.0, 2000.0] {
    device.scroll_by(pixels)
    boxes = tab.bounding_boxes(alerts)
    buttons = tab.bounding_boxes(css(".dream > header button, .set-aside button"))
    for i, box in boxes {
      expect device.is_on_screen(box) and not boxes[..i].any(other => other.overlaps(box))
      if pixels < 0.0 { expect not buttons.any(button => button.overlaps(box)) }
    }

    expect boxes.size == warnings.size
    expect not tab.overflows_horizontally(alerts) and not tab.overflows_horizontally(css("html"))
  }
}

test "on a phone, the warning that nothing is saved is on the screen from the first move" {
  phone = open_on(each((390, 844), (390, 664)), "/?exam=4")
  phone.tab.set_storage_full(true)
  for move in ". . . . 2 . 4".words() {
    play(phone.tab, move)
    expect_readable(phone, ["can't save"])
  }

  start_key(phone.tab)
  phone.tab.type("Tick", "5")
  expect_readable(phone, ["can't save", "no grade"])
}

test "whichever warnings are up together, each can be read, however the page is scrolled" {
  device = open_on(each_size(), "/?exam=1")
  tab = device.tab
  tab.set_storage_full(true)
  play(tab, ". . . 0 . 1 . 2")
  expect_readable(device, ["can't save"])

  // Another tab finds room for a paper, which a move here would replace.
  tab.set_storage_full(false)
  tab.store(:local, "crawling-exam-paper/Spelling", `{"moves":[{"sugar":0}],"tick":1}`)
  tab.set_storage_full(true)
  tab.click("Rewind")
  expect_readable(device, ["can't save", "replace your paper"])
  start_key(tab)
  for (tick, warning) in [(1, "replace your paper"), (5, "no grade")] {
    tab.type("Tick", "{tick}")
    expect_readable(device, ["can't save", warning])
  }
}

// Reading the warning leaves the page scrolled to its foot, which is where the message is.
fn expect_message_too(device: Device, words: Str) {
  tab = device.tab
  expect_readable(device, ["will earn no grade"])
  expect notice(tab).contains(words)
  expect not tab.bounding_box(role(:status)).overlaps(tab.bounding_box(player.no_grade_warning))
}

test "the key's warning can be read beside every kind of message" {
  set_time_limit(2m)
  device = open_on(each((320, 568), (390, 664), (932, 430), (1280, 720)), "/?exam=12")
  tab = device.tab
  player.watch_key(tab)
  tab.type("Tick", "4")
  expect_message_too(device, "")
  tab.click("Hint")
  expect_message_too(device, "Wait 2 ticks, then pin")
  tab.press("q")
  expect_message_too(device, "No free Q")
  play(tab, "10")
  expect_message_too(device, "K has its sugar already")
  play(tab, "11")
  expect_message_too(device, "Z is pinned")
  tab.type("Tick", "48")
  tab.click("Hint")
  expect_message_too(device, "I'd rewind")
}

test "a warning that comes or goes with a move leaves the controls where they were" {
  device = open_on(each_size(), "/?exam=1")
  tab = device.tab
  spot = device.middle_of("Wait a tick")
  button = tab.bounding_box("Wait a tick")
  tab.store(:local, "crawling-exam-paper/Spelling", `{"moves":[{"sugar":0}],"tick":1}`)
  for is_full in [false, true, false] {
    expect tab.bounding_box("Wait a tick") == button
    tab.set_storage_full(is_full)
    device.press_at(spot)
    wait(100ms)
    expect tab.count(css("[role=alert]")) == if is_full { 1 } else { 0 }
  }

  expect player.position(tab) == "3 ___"
}

test "if only the sound's setting can't be saved, the page says that in the same place" {
  phone = open_on((390, 664), "/?exam=1")
  phone.tab.set_storage_full(true)
  phone.tab.click("Turn the sound off")
  expect_readable(phone, ["Your changes couldn't be saved on this device."])
  phone.tab.set_storage_full(false)
  phone.tab.click("Turn the sound on")
  expect phone.tab.count(css("[role=alert]")) == 0
}
