// What the page says when it's asked for something.
import test_tabs { css, role, wait }
import ../player { Device, notice, open_on, play }

with test_tabs

test "in a short window, a hint to rewind comes into view" {
  (size, exam, moves) = each(((1280, 595), 12, "0 2"), ((932, 430), 1, "0 1"))
  device = open_on(size, "/?exam={exam}")
  play(device.tab, moves)
  device.scroll_by(-2000.0)
  device.tab.click("Hint")
  wait(1s)
  expect notice(device.tab) == "Your neighbor whispers: “I'd rewind 2 ticks.”"
  expect device.is_on_screen(device.tab.bounding_box(role(:status)))
}
