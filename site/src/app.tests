import test_tabs { css, open_tab }

with test_tabs

test "a first visit opens on the example, with its blocks and its figures" {
  tab = open_tab("/")
  expect tab.texts(css("#lane-2 .block b")) == ["Appointments", "Walk-ins", "Break", "Walk-ins"]
  expect tab.texts(css(".summary .figure")) == ["16:15", "87 min", "195", "14"]
  expect tab.is_visible("of 209 visitors") and tab.is_visible("14 at the door")
}

test "the help opens from the menu and from its key" {
  tab = open_tab("/")
  tab.click("More")
  tab.click("How the day is played")
  expect tab.has_text(css("dialog"), "the break starts late and keeps its length")
  tab.click("Close")
  expect not tab.is_visible(css("dialog"))
  tab.press("?")
  expect tab.is_visible(css("dialog"))
}

test "the page fits a phone and a tablet, even with the longest hours" {
  tab = open_tab("/")
  tab.resize(each(360, 800), 800)
  tab.type("Opens", "06:00")
  tab.type("Closes", "21:00")
  expect not tab.overflows_horizontally(css("html"))
}
