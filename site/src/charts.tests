import test_tabs { BrowserTab, css, open_tab, role, wait }
import ./forecast { Setup }
import ./helpers { morning, steady }
import ./pages { drag, enter, figures, open_with, small_morning }

with test_tabs

// Reads a line's length at a time back from the path that's drawn, on a chart that goes up to 10.
fn drawn_length(tab: BrowserTab, path: Str, time: Int) -> Int {
  var length = 0
  for step in (tab.attribute(css(path), "d") else "").split('H').list()[1..] {
    (minute, some(y)) = step.cut('V') else panic("a step has no height")
    if (minute.to_int() else panic("no minute")) > helpers.at(time) - 9 * 60 { break }
    length = 10 - (y.to_int() else panic("no height"))
  }

  length
}

test "the queue's chart stacks the lines, and marks the peak" {
  tab = open_with(small_morning())
  expect tab.texts(css(".level")) == ["5", "10"]
  expect [905, 910, 1029, 1100, 1135, 1159].map(
    time => drawn_length(tab, "path[data-duty=walk_ins]", time)
  ) == [0, 1, 4, 5, 2, 0]
  expect drawn_length(tab, "path[data-duty=collections]", 1135) == 4
  expect drawn_length(tab, "path[data-duty=appointments]", 1100) == 6
  expect tab.texts(css(".peak")) == ["6 waiting at 11:00"]
  expect tab.is_visible("Door shuts 11:10")
  expect pages.span_of(tab, ".door").0 == 130.0 and pages.span_of(tab, ".playhead").0 == 120.0

  (chart, half) = (tab.bounding_box(css(".queue svg")), tab.bounding_boxes(css(".level"))[0])
  expect ((half.y - chart.y) / chart.height * 10.0).round() == 5.0
}

test "each hour has a bar for each line that anyone joined" {
  tab = open_with(small_morning())
  expect [9, 10, 11].map(hour => tab.name_of(css("#waits-{hour}"))) == [
    "09:00–10:00: Appointments 0 min, Walk-ins 40 min, Collections 0 min",
    "10:00–11:00: Walk-ins 52 min, Collections 0 min",
    "11:00–12:00: Walk-ins 54 min, Collections 60 min",
  ]
  expect tab.texts(css(".bar b")) == ["0", "40", "0", "52", "0", "54", "60"]

  walk_ins = tab.bounding_box(css("#waits-9 [data-duty=walk_ins]")).height
  collections = tab.bounding_box(css("#waits-11 [data-duty=collections]")).height
  expect (walk_ins / collections * 60.0).round() == 40.0
}

test "a change is shown against the day as it was" {
  tab = open_with(small_morning())
  expect tab.texts(css("#turned-away dd:last-child"))
    == ["5 at the door, 1 with no slot, 2 at closing"]

  // The 23 who are let in wait 486 minutes between them.
  expect tab.is_visible("21 min on average") and tab.count(css(".badge, .earlier")) == 0

  drag(tab, 4, 901, 1159)
  expect tab.texts(css(".summary .badge.success")) == ["+50 min", "+5", "−5"]
  expect drawn_length(tab, "path.earlier", 1029) == 4
  expect drawn_length(tab, "path[data-duty=walk_ins]", 1029) == 0

  tab.click("Undo")
  expect tab.texts(css(".summary .badge.danger")) == ["−50 min", "−5", "+5"]
}

test "a day with no plan and no visitors says so" {
  tab = open_with(Setup { plan: morning([]), demand: steady() })
  expect figures(tab) == ["09:00", "–", "0", "0"]
  expect tab.is_visible("Nobody has to wait") and tab.is_visible("No walk-ins can be let in")
}

test "the keyboard can reach every tooltip, such as the one that says what a badge is" {
  tab = open_with(small_morning())
  tab.press_in("Counter 2, Appointments, 09:00–10:00", "delete")
  expect tab.count(css(".badge")) == 2
  expect tab.count(css("[data-tip]:not(button, [tabindex='0'])")) == 0
  tab.focus("More")
  tab.press("tab")
  wait(1s)
  expect tab.texts(role(:tooltip)) == ["Since your last change"]
}

// The peak is at the door's time with 16 minutes, and the door's label changes sides by 30.
test "the door's label is between the lanes and the queue, where the peak's can't cover it" {
  set_time_limit(120s)
  tab = open_tab("/")
  tab.resize(each(700, 1400), 1000)
  for minutes in [16, 10, 30, 60] {
    enter(tab, "A walk-in", "{minutes}")
    if minutes == 16 {
      expect tab.texts(css(".peak, .door span")) == ["42 waiting at 13:25", "Door shuts 13:25"]
    }

    (door, lane) = (tab.bounding_box(css(".door span")), tab.bounding_box(css("#lane-5")))
    expect door.y >= lane.y + lane.height
    expect tab.bounding_boxes(css(".peak, .queue")).all(box => door.y + door.height <= box.y)
  }
}
