import test_tabs { open_tab, role }

with test_tabs

test "the clock counts down as time goes by, and up again on a rewind" {
  tab = open_tab("/")
  expect tab.texts(role(:timer)) == ["24 ticks left"] and tab.is_disabled("Rewind")
  tab.click("Wait a tick")
  tab.click("Wait a tick")
  tab.click("Rewind")
  expect tab.texts(role(:timer)) == ["23 ticks left"]
}
