import test_tabs { css, open_tab, wait }
import ../player {
  lumps, notice, open_slowly, play, position, rewound, start_key, warns_of_replacing, watch_key,
}

with test_tabs

test "the key's question says that the paper is kept" {
  tab = open_tab("/")
  tab.click("Answer key")
  expect tab.is_visible("It earns no grade. Your paper is set aside, and you can go back to it.")
}

test "Back to my paper is offered all through the key, and returns to the tick that was left" {
  tab = open_tab("/?exam=1")
  play(tab, ". . . 0 . . . 2")
  tab.click("Rewind")
  expect not tab.is_visible("Back to my paper")
  start_key(tab)
  if each(none, 0, 5, 8) is some(tick) {
    tab.type("Tick", "{tick}")
    if tick < 8 { tab.click("Hint") }
  }

  tab.click("Back to my paper")
  wait(2s)
  expect position(tab) == "7 __T" and rewound(tab) == ["A"]
  expect notice(tab) == "" and not tab.is_visible("Back to my paper")
}

test "going back to the start from the key gives my paper at tick 0, with its lumps" {
  tab = open_slowly("/?exam=1")
  play(tab, ". . . 0 . . . 2")
  watch_key(tab)
  tab.click(each("Sit it yourself", "Back to the start"))
  expect position(tab) == "0 ___" and lumps(tab) == ["T", "A"]
}

test "the warning that a move will replace my paper stays up beside a hint or a message" {
  tab = open_tab("/?exam=1")
  play(tab, ". . . 0")
  start_key(tab)
  expect warns_of_replacing(tab)
  tab.click("Hint")
  expect warns_of_replacing(tab)
  tab.press("q")
  expect warns_of_replacing(tab)
  tab.type("Tick", "4")
  expect not warns_of_replacing(tab)
}

test "on a phone that's scrolled to the top, the warnings are in view and clear of the clock" {
  query = each("exam=1", "exam=2", "exam=4", "exam=7", "exam=11", "exam=12", "dream=1")
  tab = open_slowly("/?{query}")
  tab.resize(390, 664)
  play(tab, "0")
  start_key(tab)
  var clock_tops = Set<Text>()
  for (tick, warning) in [(0, "replace your paper"), (7, "will earn no grade")] {
    tab.type("Tick", "{tick}")
    tab.scroll_by(css("main"), 0.0, -2000.0)
    expect tab.has_text(css(".set-aside [role=alert]"), warning)
    strip = tab.bounding_box(css(".set-aside"))
    expect strip.y >= 0.0 and strip.y + strip.height <= 664.0
    for part in [".clock", "canvas", ".questions"] {
      expect not strip.overlaps(tab.bounding_box(css(part)))
    }

    button = tab.bounding_box("Wait a tick")
    expect button.y + button.height <= 664.0
    clock_tops.add(button.y.to_fixed(0))
  }

  expect clock_tops.size == 1
}
