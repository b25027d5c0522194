import test_tabs { css }
import ./pages { blocks, enter, figures, open_with, small_morning }

with test_tabs

test "arrivals go to their own hour and line" {
  tab = open_with(small_morning())
  enter(tab, "Collections from 11:00", "0")
  expect figures(tab) == ["11:10", "54 min", "21", "6"]

  // With nobody in the first hour, the counter calls at 10:30, 10:42 and so on until 11:54.
  enter(tab, "Walk-ins from 09:00", "0")
  expect figures(tab) == ["11:20", "44 min", "16", "5"]
  tab.reload()
  expect tab.value("Walk-ins from 09:00") == "0" and tab.value("Walk-ins from 10:00") == "6"
}

test "each service time is that of its own line" {
  tab = open_with(small_morning())
  enter(tab, "A walk-in", "5")
  enter(tab, "An appointment", "18")
  enter(tab, "A collection", "37")
  expect tab.name_of(css("#waits-9"))
    == "09:00–10:00: Appointments 9 min, Walk-ins 0 min, Collections 7 min"
}

test "shorter slots make room for more appointments" {
  tab = open_with(small_morning())
  enter(tab, "Wanted each day", "9")
  expect tab.is_visible("5 at the door, 5 with no slot, 2 at closing")
  enter(tab, "An appointment", "5")
  tab.type("One every", "10 min")
  expect tab.is_visible("5 at the door, 3 with no slot, 2 at closing")
}

test "a number that makes no sense changes nothing" {
  tab = open_with(small_morning())
  for text in ["", "-3", "2.5", "999"] {
    enter(tab, "Walk-ins from 10:00", text)
    enter(tab, "A walk-in", text)
    enter(tab, "Wanted each day", text)
  }

  enter(tab, "A collection", "0")
  expect figures(tab) == ["11:10", "60 min", "21", "8"] and tab.is_disabled("Undo")
  expect tab.value("Walk-ins from 10:00") == "6" and tab.value("A collection") == "4"
}

test "shorter hours cut the plan, and longer ones bring it back" {
  tab = open_with(small_morning())
  tab.type("Opens", "10:00")
  tab.type("Closes", "11:00")
  expect blocks(tab, 1) == ["Break, 10:00–10:30", "Walk-ins, 10:30–11:00"]
  expect tab.is_visible("of 13 visitors")
  tab.type("Closes", "13:00")
  expect blocks(tab, 1) == ["Break, 10:00–10:30", "Walk-ins, 10:30–12:00"]
}

test "erratic visitors are as many, and wait differently" {
  tab = open_with(small_morning())
  tab.type("Visitors are", "Erratic")
  expect tab.is_visible("of 29 visitors") and figures(tab) != ["11:10", "60 min", "21", "8"]
}

test "clearing the counters and loading the example can both be undone" {
  tab = open_with(small_morning())
  tab.click("More")
  tab.click("Clear the counters")
  expect figures(tab) == ["09:00", "180 min", "0", "29"]
  tab.click("More")
  tab.click("Go back to the example")
  expect tab.is_visible("of 209 visitors") and tab.value("A walk-in") == "10"
  tab.click("Undo")
  tab.click("Undo")
  expect figures(tab) == ["11:10", "60 min", "21", "8"] and tab.value("A walk-in") == "12"
}

test "with the longest hours, the arrivals stay on one row in a window of 1400 pixels" {
  tab = open_with(small_morning())
  tab.type("Opens", "06:00")
  tab.type("Closes", "21:00")
  expect tab.bounding_box("Walk-ins from 20:00").y == tab.bounding_box("Walk-ins from 06:00").y
}

// The window is narrower by a scroll bar, which the test's browser doesn't draw.
test "however long the hours, each hour's arrivals are under it on the board, and can be read" {
  set_time_limit(120s)
  var setup = small_morning()
  setup.demand.walk_ins.arrivals[6] = 200
  tab = open_with(setup)
  tab.resize(1400 - 17, 1000)
  tab.type("Opens", "06:00")
  for closes in reverse 7..=21 {
    tab.type("Closes", time_text(closes * 60))
    hours = tab.bounding_boxes(css(".waits .hour"))
    fields = tab.bounding_boxes(css(".arrivals input"))
    expect fields.size == 2 * hours.size
    for i, field in fields {
      hour = hours[i / 2]
      expect hour.x - 1.0 <= field.x and field.x + field.width <= hour.x + hour.width + 1.0
    }

    expect not tab.overflows_horizontally(css(".arrivals input, .arrivals > div"))
  }
}
