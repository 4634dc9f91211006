import test_tabs { css, wait }
import ../player { Device, open_on, play, start_key }

with test_tabs

// Each warning is wholly on the screen, and clear of the others, however the page is scrolled.
fn expect_readable(device: Device, warnings: [Str]) {
  expect device.tab.count(css("p[role=alert]")) == warnings.size
  for pixels in [-2000.0, 100.0, 2000.0] {
    device.scroll_by(pixels)
    boxes = warnings.map(words => device.tab.bounding_box(css("p[role=alert]", showing: words)))
    for i, box in boxes {
      expect device.is_on_screen(box) and not boxes[..i].any(other => other.overlaps(box))
    }
  }
}

test "on a phone, the warning that nothing is saved is on the screen from the first move" {
  phone = open_on(each((390, 844), (390, 664)), "/?exam=4")
  phone.tab.set_storage_full(true)
  for move in ". . . . 2 . 4".words() {
    play(phone.tab, move)
    expect_readable(phone, ["can't save"])
  }

  start_key(phone.tab)
  phone.tab.type("Tick", "5")
  expect_readable(phone, ["can't save", "no grade"])
}
