import test_tabs { css, role, wait }
import ../player { canvas, lumps, notice, open_on, open_slowly, play, position }

with test_tabs

const first_ant = css(".roster li:nth-child(1) button")

test "a lump can be taken back with the keyboard alone, and Enter twice is harmless" {
  tab = open_slowly("/?exam=1")
  for key in "right t right right".words() { tab.press(key) }
  tab.focus(first_ant)
  for key in ["enter", "enter", "tab"] { tab.press(key) }
  expect position(tab) == "4 T__" and tab.is_focused("Take it back")
  tab.press(each("enter", "space"))
  expect position(tab) == "4 ___" and tab.is_focused(role(:status))
  tab.press("right")
  expect position(tab) == "5 ___"
}

test "on a small screen, a double tap moves nothing, and then the offer comes into view" {
  phone = open_on(each((320, 568), (390, 664), (932, 430)), "/?exam=1")
  tab = phone.tab
  play(tab, ". 0 . . . 1 . . . 2")
  wait(3s)
  phone.scroll_by(-2000.0)
  roster = tab.bounding_box(css(".roster"))
  (x, y) = player.spelling_point(tab, 2, 3)
  for _ in 0..2 {
    tab.finger_down(canvas, x, y)
    tab.finger_up()
    wait(200ms)
    expect tab.bounding_box(css(".roster")) == roster
    expect not phone.is_on_screen(tab.bounding_box(role(:status)))
  }

  wait(1s)
  expect lumps(tab) == ["T", "N", "A"] and phone.is_on_screen(tab.bounding_box(role(:status)))
  tab.tap("Take it back")
  expect notice(tab) == "T is free again. The lumps of N and A now land elsewhere."
  expect phone.is_on_screen(tab.bounding_box(role(:status)))
  expect not tab.overflows_horizontally(css("html"))
}
