import test_tabs { css, wait }
import ../player { Device, open_on, play, start_key }

with test_tabs

// Each warning is wholly on the screen, and clear of the others, however the page is scrolled.
fn expect_readable(device: Device, warnings: [Str]) {
  expect device.tab.count(css("p[role=alert]")) == warnings.size
  for pixels in [-2000.0, 100.0, 2000.0] {
    device.scroll_by(pixels)
    boxes = warnings.map(words => device.tab.bounding_box(css("p[role=alert]", showing: words)))
    for i, box in boxes {
      expect device.is_on_screen(box) and not boxes[..i].any(other => other.overlaps(box))
    }
  }
}

test "on a phone, the warning that nothing is saved is on the screen from the first move" {
  phone = open_on(each((390, 844), (390, 664)), "/?exam=4")
  phone.tab.set_storage_full(true)
  for move in ". . . . 2 . 4".words() {
    play(phone.tab, move)
    expect_readable(phone, ["can't save"])
  }

  start_key(phone.tab)
  phone.tab.type("Tick", "5")
  expect_readable(phone, ["can't save", "no grade"])
}

// This takes in any warning that's added later, and Stet's own notices too.
fn expect_all_readable(device: Device, count: Int) {
  alerts = css("[role=alert]:not(.verdict)")
  for pixels in [-2000.0, 100.0, 2000.0] {
    device.scroll_by(pixels)
    boxes = device.tab.bounding_boxes(alerts)
    buttons = device.tab.bounding_boxes(css(".dream > header button, .set-aside button"))
    for i, box in boxes {
      expect device.is_on_screen(box) and not boxes[..i].any(other => other.overlaps(box))
      if pixels < 0.0 { expect not buttons.any(button => button.overlaps(box)) }
    }

    expect boxes.size == count and not device.tab.overflows_horizontally(alerts)
  }
}

fn each_size() -> (Int, Int) {
  each((320, 568), (390, 664), (844, 390), (932, 430), (1280, 595))
}

test "whichever warnings are up together, each can be read, however the page is scrolled" {
  device = open_on(each_size(), "/?exam=1")
  tab = device.tab
  tab.set_storage_full(true)
  play(tab, ". . . 0 . 1 . 2")
  expect_all_readable(device, 1)

  // Another tab finds room for a paper, which a move here would replace.
  tab.set_storage_full(false)
  tab.store(:local, "crawling-exam-paper/Spelling", `{"moves":[{"sugar":0}],"tick":1}`)
  tab.set_storage_full(true)
  tab.click("Rewind")
  expect_all_readable(device, 2)
  start_key(tab)
  for tick in [1, 5] {
    tab.type("Tick", "{tick}")
    expect_all_readable(device, 2)
  }
}

test "a warning that comes or goes with a move leaves the controls where they were" {
  device = open_on(each_size(), "/?exam=1")
  tab = device.tab
  spot = device.middle_of("Wait a tick")
  button = tab.bounding_box("Wait a tick")
  tab.store(:local, "crawling-exam-paper/Spelling", `{"moves":[{"sugar":0}],"tick":1}`)
  for is_full in [false, true, false] {
    expect tab.bounding_box("Wait a tick") == button
    tab.set_storage_full(is_full)
    device.press_at(spot)
    wait(100ms)
    expect tab.count(css("[role=alert]")) == if is_full { 1 } else { 0 }
  }

  expect player.position(tab) == "3 ___"
}

test "if only the sound's setting can't be saved, the page says that in the same place" {
  phone = open_on((390, 664), "/?exam=1")
  phone.tab.set_storage_full(true)
  phone.tab.click("Turn the sound off")
  expect_readable(phone, ["Your changes couldn't be saved on this device."])
  phone.tab.set_storage_full(false)
  phone.tab.click("Turn the sound on")
  expect phone.tab.count(css("[role=alert]")) == 0
}
