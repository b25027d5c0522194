import json
import test_tabs { css, open_tab }
import ./forecast { Setup }
import ./helpers { morning }
import ./pages {
  blocks, drag, figures, hold_and_drag, open_with, open_with_counter_5_helping, point_at_time,
  small_morning,
}

with test_tabs

const at_first: List<Text> = ["11:10", "60 min", "21", "8"]

test "the figures follow a drag before it's let go, and the block is kept over a reload" {
  tab = open_with(small_morning())
  expect figures(tab) == at_first
  hold_and_drag(tab, 4, 901, 1159)
  expect figures(tab) == ["12:00", "60 min", "26", "3"]
  tab.pointer_up()
  tab.reload()
  expect blocks(tab, 4) == ["Walk-ins, 09:00–12:00"] and tab.is_disabled("Undo")
}

test "each brush draws its own kind of block, and the eraser leaves a gap" {
  tab = open_with(small_morning())
  for (tool, from, to) in [
    ("Collections", 901, 1100), ("Appointments", 1130, 1030), ("Break", 930, 945),
    ("Erase", 1000, 1015),
  ] {
    tab.click(tool)
    drag(tab, 5, from, to)
  }

  expect blocks(tab, 5) == [
    "Collections, 09:00–09:30",
    "Break, 09:30–09:45",
    "Collections, 09:45–10:00",
    "Collections, 10:15–10:30",
    "Appointments, 10:30–11:30",
  ]
}

test "a break that's moved onto a service starts late, and is drawn at its full length" {
  tab = open_with(small_morning())
  tab.press("m")
  drag(tab, 1, 1015, 945)
  expect blocks(tab, 1) == ["Walk-ins, 09:00–09:30", "Break, 09:30–10:00", "Walk-ins, 10:00–12:00"]
  expect tab.texts(css(".delay")) == ["6 min late"]

  expect pages.span_of(tab, "#lane-1 .block[data-duty=rest]") == (30.0, 60.0)
  expect pages.span_of(tab, "#lane-1 .played [data-duty=rest]") == (36.0, 66.0)
  expect tab.count(css("#lane-1 .played [data-duty=walk_ins]")) == 13
}

test "dragging a block's end resizes it" {
  tab = open_with(small_morning())
  tab.click("Move")
  drag(tab, 3, 1059, 1202)
  expect blocks(tab, 3) == ["Collections, 09:00–12:00"]
  expect figures(tab) == ["11:10", "54 min", "23", "6"]
}

test "Escape drops a drag, and so does Undo" {
  tab = open_with(small_morning())
  hold_and_drag(tab, 4, 930, 1100)
  tab.press(each("escape", "ctrl+z"))
  point_at_time(tab, 4, 1130)
  tab.pointer_up()
  expect blocks(tab, 4).is_empty() and figures(tab) == at_first and tab.is_disabled("Undo")
}

test "a drag is one step to undo, and one that changes nothing is none" {
  tab = open_with(small_morning())
  drag(tab, 4, 930, 1100)
  drag(tab, 4, 945, 1030)
  tab.click("Undo")
  expect blocks(tab, 4).is_empty() and tab.is_disabled("Undo")
  tab.click("Redo")
  expect blocks(tab, 4) == ["Walk-ins, 09:30–11:00"] and tab.is_disabled("Redo")
}

test "a finger draws along a lane, and one that scrolls draws nothing" {
  tab = open_with(small_morning())
  lane = css("#lane-4")
  width = tab.bounding_box(lane).width
  tab.finger_down(lane, width / 3.0, 15.0)
  tab.finger_move(lane, width / 3.0 + 20.0, -200.0)
  tab.finger_up()
  expect blocks(tab, 4).is_empty()

  tab.finger_down(lane, width / 3.0, 15.0)
  tab.finger_move(lane, width / 2.0, 15.0)
  tab.finger_up()
  expect blocks(tab, 4) == ["Walk-ins, 10:00–10:30"]
}

test "two tabs keep each other's blocks, and neither can undo the other's" {
  first = open_with(small_morning())
  second = open_tab("/")
  second.resize(1400, 1000)
  drag(first, 4, 930, 1000)
  drag(second, 5, 1000, 1100)
  expect blocks(first, 5) == ["Walk-ins, 10:00–11:00"]
    and blocks(second, 4) == ["Walk-ins, 09:30–10:00"]
  expect first.is_disabled("Undo")
}

test "a drag is void if its plan is replaced before it's let go" {
  tab = open_with(small_morning())
  tab.click("Move")
  hold_and_drag(tab, 1, 1015, 1115)
  tab.store(:local, "setup", json.encode(Setup { ..small_morning(), plan: morning([]) }))
  point_at_time(tab, 1, 1130)
  tab.pointer_up()
  expect blocks(tab, 1).is_empty()
}

test "a key in the middle of a drag doesn't slide or delete a block that isn't there yet" {
  tab = open_with(small_morning())
  tab.click("Move")
  hold_and_drag(tab, 1, 1029, 1015)
  expect tab.is_focused("Counter 1, Break, 10:00–10:15")
  tab.press(each("right", "delete"))
  tab.pointer_up()
  expect blocks(tab, 1) == ["Walk-ins, 09:00–10:00", "Break, 10:00–10:15", "Walk-ins, 10:15–12:00"]
}

test "second lines close up behind a break that slides, and a brush draws a block with none" {
  set_time_limit(120s)
  tab = open_with_counter_5_helping()
  tab.click("Move")
  drag(tab, 5, 1250, 1420)
  expect blocks(tab, 5) == [
    "Collections, helps walk-ins, 09:00–14:00",
    "Break, 14:00–14:45",
    "Collections, helps walk-ins, 14:45–17:00",
  ]
  expect figures(tab)[1] == "75 min" and tab.is_visible("18 min on average")

  tab.click("Collections")
  drag(tab, 5, 1000, 1100)
  expect blocks(tab, 5)[..3] == [
    "Collections, helps walk-ins, 09:00–10:00",
    "Collections, 10:00–11:00",
    "Collections, helps walk-ins, 11:00–14:00",
  ]
}
