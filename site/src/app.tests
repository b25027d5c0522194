import test_tabs { css, open_tab }

with test_tabs

test "a first visit opens on the example, with its blocks and its figures" {
  tab = open_tab("/")
  expect tab.texts(css("#lane-2 .block b")) == ["Appointments", "Walk-ins", "Break", "Walk-ins"]
  expect tab.texts(css(".summary .figure")) == ["16:30", "74 min", "202", "7"]
  expect tab.is_visible("of 209 visitors") and tab.is_visible("7 at the door")
}
